// The reply to a basis change or its preview, and the check that stands for a preview.
import codec
import json { Json }
import sha256
import ./access { SetId, StudyId, TableId }
import ./basis_planner { Plan }
import ./excerpts { Excerpt }
import ./planner { Outcome }
import ./rates { Rate, Rates, Year }

// From each record that was copied to its copy. A preview has none, and so shows nulls.
pub data Copies { tables: Map<TableId, TableId> = Map(), sets: Map<SetId, SetId> = Map() }

pub data Report {
  tables: List<TableReport>,
  copied_sets: List<SetReport>,
  relinked_sets: List<SetId>,
}

pub Report is Json

pub data TableReport {
  table: TableId,
  name: Text,
  outcome: Outcome,
  studies: List<StudyId>,
  result: TableId?,  // The table that those studies now share.
  rates: List<RateChange>,
}

pub TableReport is Json { writes_null = true }

pub data SetReport { id: SetId?, copied_from: SetId }
pub SetReport is Json { writes_null = true }

pub data RateChange { year: Year, from: Rate, to: Rate }

// Both have the same years, in the same order.
fn differences(before: Rates, after: Rates) -> List<RateChange> {
  pairs = List.filled_by(before.size, i => {
    RateChange { year: before[i].year, from: before[i].rate, to: after[i].rate }
  })

  pairs.filter(pair => pair.from != pair.to)
}

pub fn report(found: Excerpt, plan: Plan, copies: Copies = Copies {}) -> Report {
  tables = plan.tables.map((id, planned) => {
    before = found.tables.get(id) else panic("a table that's reached was found")
    TableReport {
      table: id,
      name: before.name,
      outcome: planned.outcome,
      studies: planned.studies,
      result: if planned.outcome == :copied { copies.tables.get(id) } else { id },
      rates: differences(before.rates, planned.rates),
    }
  })

  copied = plan.sets_to_be(:copied, found)
  Report {
    tables,
    copied_sets: copied.map(set => SetReport { id: copies.sets.get(set), copied_from: set }),
    relinked_sets: plan.sets_to_be(:relinked, found),
  }
}

// This depends on all that a preview says and on nothing else, so there's nothing to store.
pub fn Report.digest(self) -> Text { codec.hex(sha256.sha256(json.encode(self))[..16]) }
