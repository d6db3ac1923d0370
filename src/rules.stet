// What the surveyor's rules say, once they've been read. Each list is in the order of declaration.
import ./conditions { Condition, Field }
import ./covering { Covering }
import ./parts { Inventory }
import ./templates { Template }

// `advice` judges findings that have a remedy, and `verdicts` those that don't. Each holds
// different wordings of one judgment, which take turns. `heading` goes above the severity's jobs.
pub data Severity { name: Text, heading: Text?, advice: List<Template>, verdicts: List<Template> }

pub data Topic { name: Text, heading: Text, condition: Condition }
pub data Phrasing { template: Template, condition: Condition }
pub data Defect { name: Text, phrasings: List<Phrasing> }
pub data Remedy { name: Text, template: Template }

// Topics go by their worst finding, or by how many findings they have, with the most first.
pub type TopicKey = severity | count

// `first` and `last` name the topics that are fixed at either end. `keys` orders the rest.
pub data TopicOrder { first: List<Text> = [], keys: List<TopicKey> = [], last: List<Text> = [] }

// Findings go by the order in which the rules declare these.
pub type FindingKey = severity | part | defect | remedy

// A new paragraph starts when one of `keys` changes, or after `max_passages`.
pub data Paragraphs { keys: List<FindingKey> = [], max_passages: Size? = none }

// Findings that meet the condition and agree on all of `shared` are told in one passage.
pub data Combining { shared: List<Field>, condition: Condition, max_findings: Size? }

pub data Rules {
  title: Text? = none,
  severities: List<Severity> = [],  // The worst is first.
  topics: List<Topic> = [],
  defects: List<Defect> = [],
  remedies: List<Remedy> = [],
  covering: Covering = Covering.new([]),
  declared_details: Set<Text> = Set(),  // It's empty if there's no `detail` rule.
  inventory: Inventory = Inventory.new([], Map()),
  topic_order: TopicOrder = TopicOrder {},
  finding_order: List<FindingKey> = [],
  paragraphs: Paragraphs = Paragraphs {},
  combining: List<Combining> = [],
}

pub spec fn Defect.uses_detail(self, name: Text) -> Bool {
  any phrasing in @phrasings {
    phrasing.template.has_slot(name) or phrasing.condition.tests_detail(name)
  }
}

// Whether any rule shows the detail, tests it or combines by it.
pub spec fn Rules.use_detail(self, name: Text) -> Bool {
  (any topic in @topics { topic.condition.tests_detail(name) })
    or (any defect in @defects { defect.uses_detail(name) })
    or (any remedy in @remedies { remedy.template.has_slot(name) })
    or any rule in @combining {
      rule.shared.has(:detail(name)) or rule.condition.tests_detail(name)
    }
}

// The slot in a severity's advice that the remedy goes in.
pub const remedy_slot = "remedy"
