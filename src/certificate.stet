// The certificate of destruction, which covers every run on a store.
import ./account { Destruction, Item, Ledger }
import ./wording { shown }

pub data Certificate { destroyed: List<Item>, missing: List<Item> }

pub fn Certificate.of(ledger: Ledger) -> Certificate {
  claim every _, item in ledger.entries {
    result.destroyed.has(item) == (item.state is :destroyed(_))
      and result.missing.has(item) == (item.state is :missing(_))
  }

  claim every item in result.destroyed { ledger.entry(item.id) == item }

  claim every item in result.missing { ledger.entry(item.id) == item }

  // No document is listed as destroyed twice.
  claim every item in result.destroyed { result.destroyed.count(other => other.id == item.id) == 1 }

  entries = ledger.entries.values()
  Certificate {
    destroyed: entries.filter(item => item.state is :destroyed(_)),
    missing: entries.filter(item => item.state is :missing(_)),
  }
}

pub fn Certificate.print(self, store: Str, now: Moment) {
  Console.print("CERTIFICATE OF DESTRUCTION")
  Console.print("Store: {shown(store)}")
  Console.print("Issued: {to_the_second(now)}")
  print_section("Destroyed", @destroyed)
  print_section("Already missing, and not destroyed by this program", @missing)
}

fn print_section(title: Str, items: [Item]) {
  Console.print("\n{title}: {items.size.with_noun("file", "files")}")
  for item in items { Console.print("  {line_for(item)}") }
}

fn line_for(item: Item) -> Text {
  fate = match item.state {
    :destroyed(Destruction { content, at, is_inferred }) => {
      when = if is_inferred { "by" } else { "at" }
      "bytes={content.size} sha256={content.sha256} destroyed-{when}={to_the_second(at)}"
    }
    :missing(at) => "found-missing-at={to_the_second(at)}"
    :intended | :aside(_) | :kept => panic("a certificate only has what's gone")
  }

  dated = if item.date is some(date) { " dated={date}" } else { "" }
  "{shown(item.path)} id={shown(item.id)} family={shown(item.family)} class={shown(item.class)}"
    + "{dated} {fate}"
}

fn to_the_second(moment: Moment) -> Text { "{Moment.from_seconds(moment.seconds())}" }
