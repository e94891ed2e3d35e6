// A reply is some indented lines of detail, and then one line that begins with "ok".

pub data Reply { details: List<Text> = [], summary: Text = "" }

pub fn Reply.text(self) -> Text {
  var text = ""
  for line in @details { text.add("  {line}\n") }
  text.add(if @summary.is_empty() { "ok\n" } else { "ok {@summary}\n" })
  text
}
