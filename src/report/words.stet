// Phrases and layout that several parts of the report share.
import time
import ../fair { Project }

pub fn title(project: Project) -> Text { "{project.name} ({project.subject})" }

pub fn reviews(count: Int) -> Text { count.with_noun("review", "reviews") }

pub fn clock(at: time.TimeOfDay) -> Text { "{at.hour.zero_pad(2)}:{at.minute.zero_pad(2)}" }

pub fn need(project: Project) -> Text { "{title(project)} needs {reviews(project.reviews)}" }

pub fn section(heading: Str, lines: [Text]) -> List<Text> {
  if lines.is_empty() { return [] }
  ["  {heading}:"] + lines.map(line => "    {line}")
}
