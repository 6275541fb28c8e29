test "the library's path for logs has the form that line_detail relies on" {
  _ = json.decode<Map<Text, Int>>("\{\n\"zinc\": true }") catch error {
    expect error.logged_path() == "*, line 2" and line_detail(error) == ", line 2"
    return
  }

  panic("expected a refusal")
}
