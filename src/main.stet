// dispose: destroys expired documents, and keeps those that are under a legal hold.
import cli
import io
import system
import time { Date }
import ./agenda
import ./records { Source }
import ./report
import ./store
import ./wording { Refusal, shown }

// Destroys expired documents, keeps those under a legal hold, and accounts for every deletion.
data Options { command: Command }

type Command =
  // show what a run would do, and change nothing
  | plan(store: cli.File, records: cli.File, PlanOptions)

data PlanOptions {
  on: Date?,                    // plan for this day instead of today
  allow_unmatched_holds: Bool,  // go on even if a hold matches nothing in the catalog
}

Options is cli.Cli { command as "COMMAND" }
PlanOptions is cli.Cli { on as "--on DATE" }

fn show_plan(source: Source, root: Path) -> u8 {
  plan = source.read_plan()
  families = agenda.draw_up(plan, store.survey(root, plan.records.catalog.documents))
  for family in families { Console.print(report.describe(plan, family)) }
  if families.any(report.needs_attention) { 1 } else { 0 }
}

fn perform(command: Command) -> u8 {
  today = time.date(Clock.now())
  match command {
    :plan(root, records, options) => {
      source = Source {
        folder: records.path(),
        today: options.on else today,
        allows_unmatched_holds: options.allow_unmatched_holds,
      }

      show_plan(source, root.path())
    }
  }
}

fn main() -> u8 {
  options = cli.read<Options>("dispose") catch e { return cli.report(e) }
  perform(options.command) catch e {
    message = match e {
      Refusal(refusal) => refusal.message
      io.Error(error) => "{error}"
    }

    io.report(2, "dispose: {system.unquoted_line(message)}")
  }
}
