// A lot while it's being typed in, when any of its numbers may be missing.
import unicode
import ./inspection { Inspection }
import ./plan { Limit, Plan, Rate, Risk, usual_plan }
import ./queue { Bin, Load, has_no_light_bin, layers_in_bin, max_bins }
import ./shed { Lot }

pub data DraftBin { key id: Int, name: Text, tonnes: Load? }

pub data Draft {
  name: Text,
  bins: List<DraftBin>,
  acceptable: Rate?,
  unacceptable: Rate?,
  ship_risk: Risk?,
  keep_risk: Risk?,
  limit: Limit?,
}

pub data Problem { message: Text }

pub fn Draft.of(name: Str, bins: [Bin], plan: Plan) -> Draft {
  Draft {
    name,
    bins: List.filled_by(bins.size, id => DraftBin {
      id,
      name: bins[id].name,
      tonnes: bins[id].tonnes,
    }),
    acceptable: plan.acceptable,
    unacceptable: plan.unacceptable,
    ship_risk: plan.ship_risk,
    keep_risk: plan.keep_risk,
    limit: plan.limit,
  }
}

// A grower mostly holds all her lots to one standard, so a new lot starts with the last one's plan.
// A low limit isn't carried over, since it would quietly leave more lots undecided.
pub fn Draft.after(lots: [Lot]) -> Draft {
  bins = [1, 2, 3].map(number => Bin { name: "Bin {number}", tonnes: 20 })
  last = lots.last()?.inspections().last()?.plan else usual_plan
  Draft.of("", bins, Plan { ..last, limit: max(last.limit, usual_plan.limit) })
}

// All that's fixed once cutting has begun, which is everything but the names.
pub fn Draft.terms(self) -> Draft {
  Draft { ..self, name: "", bins: @bins.map(bin => DraftBin { ..bin, name: "" }) }
}

// Counts on from the number that ends a name, so that "Box 17" is followed by "Box 18".
fn name_after(name: Str) -> Text {
  var end = name.size
  while end > 0 and name.size - end < 6 and name[end - 1].is_digit() { end -= 1 }

  number = name[end..].to_int() else return "Bin 1"
  "{name[..end]}{(number + 1).zero_pad(name.size - end)}"
}

pub fn Draft.add_bin(edit self) {
  var name = name_after(@bins.last()?.name else "")
  while @bins.any(bin => bin.name == name) { name = name_after(name) }

  @bins.push(DraftBin { id: (@bins.last()?.id else 0) + 1, name, tonnes: @bins.last()?.tonnes })
}

fn given<T: Copy>(value: T?, message: Str) -> T { value else fail Problem { message } }

pub fn Draft.plan(self) -> Plan {
  acceptable =
    given(@acceptable, "Enter an acceptable rate of rot, from 0.1% to 50%, to one decimal place.")
  unacceptable = given(
    @unacceptable,
    "Enter an unacceptable rate of rot, from 0.1% to 50%, to one decimal place.",
  )
  if acceptable >= unacceptable {
    fail Problem { message: "The unacceptable rate has to be higher than the acceptable one." }
  }

  ship_risk =
    given(@ship_risk, "Enter a risk of shipping a good lot, from 1% to 25%, as a whole number.")
  keep_risk =
    given(@keep_risk, "Enter a risk of keeping a bad lot, from 1% to 25%, as a whole number.")
  limit = given(@limit, "Enter a sample limit, from 3 to 500, as a whole number.")
  parts = @bins.size * layers_in_bin
  if limit < parts {
    fail Problem {
      message: "The sample limit has to be at least {parts}, to reach every layer of every bin.",
    }
  }

  Plan { acceptable, unacceptable, ship_risk, keep_risk, limit }
}

fn Draft.checked_bins(self) -> List<Bin> {
  if not (1 <= @bins.size <= max_bins) {
    fail Problem { message: "A lot needs 1 to {max_bins} bins." }
  }

  var bins = List<Bin>()
  for bin in @bins {
    name = unicode.trim(bin.name)
    if name.is_empty() { fail Problem { message: "Give every bin a name." } }
    if bins.any(other => unicode.name_key(other.name) == unicode.name_key(name)) {
      fail Problem { message: "Two bins are called {name}." }
    }

    bins.push(Bin {
      name,
      tonnes: given(
        bin.tonnes,
        "Enter the tonnes in {name}, from 0.1 to 100,000, to one decimal place.",
      ),
    })
  }

  bins
}

// Returns the lot's name and its inspection, or fails with the first thing to mend. A lot that has
// cuts can't have its weights mended, so they don't stop it from being renamed.
pub fn Draft.finish(self, others: [Lot], has_cuts: Bool = false) -> (Text, Inspection) {
  claim if succeeds and not has_cuts { has_no_light_bin(result.1.bins) }

  name = unicode.trim(@name)
  if name.is_empty() { fail Problem { message: "Give the lot a name." } }
  if others.any(other => other.is_called(name)) {
    fail Problem { message: "There's already a lot called {name}." }
  }

  bins = @checked_bins()
  if not has_cuts and queue.imbalance(bins) is some(found) {
    fail Problem {
      message: "These bins are too unequal: {found.lightest.name} is the lightest, "
        + "and {found.heaviest.name} is the heaviest. Enter small bins together as one, "
        + "enter a large bin as several sections, or make separate lots.",
    }
  }

  (name, Inspection(@plan(), bins))
}

pub fn Draft.problem(self, others: [Lot], has_cuts: Bool = false) -> Text? {
  _ = @finish(others, has_cuts: has_cuts) catch found { return found.message }
  none
}
