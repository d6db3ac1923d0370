// What the surveyor's rules say, once they've been read. Each list is in the order of declaration.
import ./conditions { Condition }
import ./parts { Inventory }
import ./templates { Template }

// `advice` judges findings that have a remedy, and `verdicts` those that don't. Each holds
// different wordings of one judgment, which take turns.
pub data Severity { name: Text, advice: List<Template>, verdicts: List<Template> }

pub data Topic { name: Text, heading: Text, condition: Condition }
pub data Phrasing { template: Template, condition: Condition }
pub data Defect { name: Text, phrasings: List<Phrasing> }
pub data Remedy { name: Text, template: Template }

pub data Rules {
  title: Text? = none,
  severities: List<Severity> = [],  // The worst is first.
  topics: List<Topic> = [],
  defects: List<Defect> = [],
  remedies: List<Remedy> = [],
  inventory: Inventory = Inventory.new([], Map()),
}

// The slot in a severity's advice that the remedy goes in.
pub const remedy_slot = "remedy"
