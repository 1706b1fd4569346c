// Lets other modules' tests run a line with no socket. It mustn't be one that ends the connection.
pub fn answer_to(edit desk: Desk, line: Str) -> Text {
  reply = reply_to(edit desk, line)
  expect not reply.is_last
  reply.text
}
