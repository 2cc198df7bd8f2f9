// dispose: destroys expired documents, and keeps those that are under a legal hold.
import cli
import io
import system
import time { Date }
import ./records { Source }
import ./report
import ./wording { Refusal, shown }

// Destroys expired documents, keeps those under a legal hold, and accounts for every deletion.
data Options { command: Command }

type Command =
  | plan(records: cli.File, PlanOptions)  // show what a run would do, and change nothing

data PlanOptions {
  on: Date?,                    // plan for this day instead of today
  allow_unmatched_holds: Bool,  // go on even if a hold matches nothing in the catalog
}

Options is cli.Cli { command as "COMMAND" }
PlanOptions is cli.Cli { on as "--on DATE" }

fn show_plan(source: Source) -> u8 {
  plan = source.read_plan()
  for members in plan.families() {
    family = shown(plan.records.catalog.documents[members[0]].id)
    if plan.objection(members[0]) is some(objection) {
      Console.print("keep {family}: {report.explain(plan, objection)}")
    } else {
      Console.print("destroy {family}")
    }
  }

  0
}

fn perform(command: Command) -> u8 {
  today = time.date(Clock.now())
  match command {
    :plan(records, options) => show_plan(Source {
      folder: records.path(),
      today: options.on else today,
      allows_unmatched_holds: options.allow_unmatched_holds,
    })
  }
}

fn main() -> u8 {
  options = cli.read<Options>("dispose") catch e { return cli.report(e) }
  perform(options.command) catch e {
    message = match e {
      Refusal(refusal) => refusal.message
      io.Error(error) => "{error}"
    }

    io.report(2, "dispose: {system.unquoted_line(message)}")
  }
}
