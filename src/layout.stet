// The shape of a report. Claims say which lines are under which title, and this prints them.

pub data Section { title: Text, lines: List<Text> }
pub data Report { opening: Text, sections: List<Section> }

// Whether the report has this line under this title.
pub spec fn Report.lists(self, title: Str, line: [u8]) -> Bool {
  any section in @sections {
    section.title == title and any listed in section.lines { listed.bytes == line }
  }
}

spec fn printed(section: Section) -> [u8] {
  if section.lines.is_empty() { return [] }
  "{section.title}:\n".bytes + section.lines.flat_map(line => "  {line}\n".bytes)
}

pub fn Report.text(self) -> Text {
  // Every line is printed under its own title, and nothing is added.
  claim result.bytes == @opening.bytes + @sections.flat_map(section => printed(section))

  var text = copy @opening
  for section in @sections { text += section.text() }
  text
}

fn Section.text(self) -> Text {
  claim result.bytes == printed(self)

  if @lines.is_empty() { return "" }
  var text = "{@title}:\n"
  for line in @lines { text += "  {line}\n" }
  text
}
