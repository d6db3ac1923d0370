// Reads a printed trace back, from its words alone.
import ./human_reader { Level }

// A paragraph, and where it is in the trace's words.
pub data Paragraph { place: Text, text: Text }

// One clause of the printed trace.
pub data Link { level: Level?, labels: List<Int>, text: Text, mentions: List<Text> = [] }

pub data Trace { paragraphs: List<Paragraph>, links: List<Link> }

// Reads "states 1, 2: ..." or "judges 1, 2 as A: ...".
fn read_link(row: Str) -> Link {
  (role, some(text)) = row.cut_text(": ") else panic("a clause follows its role")
  (verb, some(rest)) = role.cut(' ') else panic("a role has labels")
  (labels, severity) = rest.cut_text(" as ")
  level = Level.from_name((severity else "").lower_ascii())
  expect verb == if level is none { "states" } else { "judges" }
  Link {
    level,
    labels: labels.split_text(", ").map(label => label.to_int() else panic("labels are numbers")),
    text,
  }
}

pub fn read_trace(text: Str) -> Trace {
  var paragraphs = List<Paragraph>(), links = List<Link>()
  for block in text.split_text("\n\n").list()[1..] {
    rows = block.lines()
    start = links.size
    for row in rows[1..] {
      if row.strip_prefix("      ") is some(mention) {
        links[links.size - 1].mentions.push(mention)
      } else {
        links.push(read_link(row.trim()))
      }
    }

    paragraphs.push(Paragraph {
      place: rows[0],
      text: links[start..].map(link => link.text).join(" "),
    })
  }

  Trace { paragraphs, links }
}
