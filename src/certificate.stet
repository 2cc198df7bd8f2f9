// The certificate of destruction, which covers every run on a store, or just those under one order.
import ./account { Destruction, Item, Ledger, Signature }
import ./wording { Refusal, shown }

pub data Certificate { order: Text? = none, destroyed: List<Item>, missing: List<Item> }

pub fn Certificate.of(ledger: Ledger) -> Certificate {
  claim every _, item in ledger.entries {
    result.destroyed.has(item) == (item.state is :destroyed(_))
      and result.missing.has(item) == (item.state is :missing(_))
  }

  claim every item in result.destroyed { ledger.entry(item.id) == item }

  claim every item in result.missing { ledger.entry(item.id) == item }

  // No document is listed as destroyed twice.
  claim every item in result.destroyed { result.destroyed.count(other => other.id == item.id) == 1 }

  entries = ledger.entries.values()
  Certificate {
    destroyed: entries.filter(item => item.state is :destroyed(_)),
    missing: entries.filter(item => item.state is :missing(_)),
  }
}

// Keeps just the files that were disposed of under this order.
pub fn Certificate.narrow_to(edit self, order: Str) {
  claim @destroyed == (old @destroyed).filter(item => item.signature?.order == order)
  claim @missing == (old @missing).filter(item => item.signature?.order == order)
  claim fails == (@destroyed.is_empty() and @missing.is_empty())

  @order = order
  @destroyed.retain(item => item.signature?.order == order)
  @missing.retain(item => item.signature?.order == order)
  if @destroyed.is_empty() and @missing.is_empty() {
    fail Refusal { message: "nothing is recorded under that order" }
  }
}

pub fn Certificate.print(self, store: Str, now: Moment) {
  Console.print("CERTIFICATE OF DESTRUCTION")
  Console.print("Store: {shown(store)}")
  if @order is some(order) { Console.print("Order: {shown(order)}") }
  Console.print("Issued: {to_the_second(now)}")
  print_section("Destroyed", @destroyed)
  print_section("Already missing, and not destroyed by this program", @missing)
}

fn print_section(title: Str, items: [Item]) {
  Console.print("\n{title}: {items.size.with_noun("file", "files")}")
  for item in items { Console.print("  {line_for(item)}") }
}

fn line_for(item: Item) -> Text {
  fate = match item.state {
    :destroyed(Destruction { content, at, is_inferred }) => {
      when = if is_inferred { "by" } else { "at" }
      "bytes={content.size} sha256={content.sha256} destroyed-{when}={to_the_second(at)}"
    }
    :missing(at) => "found-missing-at={to_the_second(at)}"
    :intended | :aside(_) | :kept => panic("a certificate only has what's gone")
  }

  dated = if item.date is some(date) { " dated={date}" } else { "" }
  signed = match item.signature {
    some(Signature { order, approver }) => " order={shown(order)} approver={shown(approver)}"
    none => ""
  }

  "{shown(item.path)} id={shown(item.id)} family={shown(item.family)} class={shown(item.class)}"
    + "{dated} {fate}{signed}"
}

fn to_the_second(moment: Moment) -> Text { "{Moment.from_seconds(moment.seconds())}" }
