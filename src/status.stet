// Says whether a vessel is clear to sail.
import json { Json }
import ./plans { Bay, Number, Revision }
import ./reports { printed_title }
import ./results { Result }

// `bays` is what `--bays` gave, if anything.
pub data Question { voyage: Text, bays: List<Number>? = none }

Question is Json

pub data Status { voyage: Text, bays: List<BayStatus>, unchecked: List<Unchecked> }

// A bay with no result is MISSING.
pub data BayStatus { bay: Bay, newest: Revision?, shown: Result? }

// Something that may hide a plan. Its path has been made safe to print.
pub data Unchecked { path: Text, reason: Reason }

pub type Reason = partial | invalid | unreadable | link

pub spec fn Question.lists(
  self,
  bay: Bay,
  held: Set<(Bay, Revision)>,
  remembered: Map<Bay, Revision>,
) -> Bool {
  bay.voyage == @voyage
    and ((any version in held { version.0 == bay })
      or if @bays is some(named) { named.has(bay.number) } else { remembered.has(bay) })
}

pub fn Question.listed_numbers(
  self,
  held: Set<(Bay, Revision)>,
  remembered: Map<Bay, Revision>,
) -> List<Number> {
  claim every number in result { @lists(Bay { voyage: @voyage, number }, held, remembered) }
  claim every bay: Bay {
    if @lists(bay, held, remembered) { result.has(bay.number) }
  }

  claim every later in 0..result.size {
    every earlier in 0..later { result[earlier] < result[later] }
  }

  var bays = held.map(version => copy version.0)
  if @bays is none { bays.append(remembered.keys()) }
  prove every bay in bays { bay.voyage != @voyage or @lists(bay, held, remembered) }
  var numbers = Set.of(bays.filter(bay => bay.voyage == @voyage).map(bay => bay.number))
  prove every bay in bays { bay.voyage != @voyage or numbers.has(bay.number) }
  if @bays is some(named) { numbers.extend(named) }
  prove every bay: Bay { not @lists(bay, held, remembered) or numbers.has(bay.number) }
  prove every number in numbers { @lists(Bay { voyage: @voyage, number }, held, remembered) }
  prove every number in numbers { numbers.keys().sorted().has(number) }
  numbers.keys().sorted()
}

// A disputed bay isn't OK, even if each of its files is.
pub fn BayStatus.is_ok(self) -> Bool {
  @shown is some(:agreed(report)) and report.exceeding.is_empty()
}

pub fn Status.is_clear(self) -> Bool {
  claim result
    == (@bays.size > 0 and @unchecked.size == 0 and every listed in @bays {
      listed.shown is some(:agreed(report)) and report.exceeding.size == 0
    })

  not @bays.is_empty() and @bays.all(listed => listed.is_ok()) and @unchecked.is_empty()
}

// What the officer sees, as README.md shows it.
pub spec fn printed_form(status: Status) -> [u8] {
  status.bays.flat_map(listed => printed_bay(listed))
    + status.unchecked.flat_map(entry => printed_unchecked(entry))
    + printed_verdict(status)
}

spec fn printed_bay(listed: BayStatus) -> [u8] {
  if listed.shown is some(shown) { return results.printed_form(shown) }
  if listed.newest is some(newest) { return printed_title(listed.bay, newest) + ": MISSING\n" }
  listed.bay.voyage + " bay " + signed_decimal(listed.bay.number) + ": MISSING\n"
}

spec fn printed_unchecked(entry: Unchecked) -> [u8] {
  "unchecked " + entry.path + ": " + entry.reason.name + "\n"
}

spec fn printed_verdict(status: Status) -> [u8] {
  status.voyage
    + (if status.is_clear() { ": CLEAR" } else { ": NOT CLEAR" })
    + " (bays OK: "
    + signed_decimal(status.bays.count(listed => listed.is_ok()))
    + " of "
    + signed_decimal(status.bays.size)
    + ", unchecked: "
    + signed_decimal(status.unchecked.size)
    + ")\n"
}

pub fn Status.text(self) -> Text {
  claim result == printed_form(self)

  var text = ""
  for at, listed in @bays {
    invariant text == @bays[..at].flat_map(done => printed_bay(done))

    text.add(listed.text())
  }

  spec bay_lines = text
  for at, entry in @unchecked {
    invariant text == bay_lines + @unchecked[..at].flat_map(done => printed_unchecked(done))

    text.add("unchecked {entry.path}: {entry.reason.name}\n")
  }

  text + @verdict()
}

fn BayStatus.text(self) -> Text {
  claim result == printed_bay(self)

  if @shown is some(shown) { return shown.text() }
  if @newest is some(newest) { return "{reports.title(@bay, newest)}: MISSING\n" }
  "{@bay.voyage} bay {@bay.number}: MISSING\n"
}

fn Status.verdict(self) -> Text {
  claim result == printed_verdict(self)

  word = if @is_clear() { "CLEAR" } else { "NOT CLEAR" }
  ok_count = @bays.count(listed => listed.is_ok())
  "{@voyage}: {word} (bays OK: {ok_count} of {@bays.size}, unchecked: {@unchecked.size})\n"
}
