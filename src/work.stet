// What one version of an entry says was done, and what it all weighed.
import json { Json }
import unicode

// Stations choose the names of entries, versions and batches, so that they can work offline. Names
// are compared exactly and go in URLs, so they're kept to what a barcode would hold.
pub type Label = Text
  where is_label(it),
    "must be 1 to 64 ASCII letters, digits or -_.: and begin with a letter or digit"

fn is_label(text: Str) -> Bool {
  first = text.get(0) else return false
  text.size <= 64
    and (first.is_letter() or first.is_digit())
    and text.bytes.all(byte => byte.is_letter() or byte.is_digit() or "-_.:".bytes.has(byte))
}

pub type EntryId = Label
pub type VersionId = Label
pub type BatchId = Label

// The names that are in either list, once each and in order.
pub fn merged(one: [Label], other: [Label]) -> List<Label> {
  claim every name: Label { result.has(name) == (one.has(name) or other.has(name)) }

  var names = one + other
  names.sort()
  names.dedup()
  names
}

pub type Grams = Int where 1 <= it <= 1_000_000_000

pub type Description = Text
  where not it.is_blank() and it.char_count() <= 200, "must have 1 to 200 characters"

// A delivery brings something into the plant, and the batches that packing makes are cartons. A
// withdrawal is a correction which says that the entry never happened. A shipping sends all that it
// takes to a customer.
pub type Step = delivery | salting | rinsing | seasoning | packing | withdrawal | shipping

// Something that went in without being a batch on the sheet, such as water or a farm's cabbage.
pub data Addition { ingredient: Description, grams: Grams, lot: Description? = none }
pub data Loss { reason: Description, grams: Grams }

// People type ingredients and lots, and tablets encode them in different ways, so they're compared
// in this form.
pub fn folded(typed: Str) -> Text { unicode.trim(unicode.nfkc(typed)).lower_ascii() }

// An ingredient and the code of one of its lots, both folded.
pub data Lot { ingredient: Text, code: Text }
pub Lot is Ordered

pub fn Lot.of(ingredient: Str, code: Str) -> Lot {
  Lot { ingredient: folded(ingredient), code: folded(code) }
}

pub spec fn Addition.is_of(self, lot: Lot) -> Bool {
  folded(@ingredient) == lot.ingredient and @lot is some(typed) and folded(typed) == lot.code
}

pub fn Addition.has_lot(self, lot: Lot) -> Bool {
  claim result == @is_of(lot)

  @lot is some(typed) and folded(typed) == lot.code and folded(@ingredient) == lot.ingredient
}

pub spec fn Addition.is_unlabelled(self, ingredient: Text) -> Bool {
  folded(@ingredient) == ingredient and @lot is none
}

pub type Weights = Map<BatchId, Grams> where it.size <= 1_000, "can have at most 1,000 batches"
pub type Additions = List<Addition> where it.size <= 100, "can have at most 100 lines"
pub type Losses = List<Loss> where it.size <= 100, "can have at most 100 lines"

pub data Work is Json {
  step: Step,
  takes: Weights = Map(),
  additions: Additions = [],
  makes: Weights = Map(),
  losses: Losses = [],
  customer: Description? = none,
}

// The two sides of an entry. The discrepancy is what went in and isn't accounted for, so it's
// negative if more came out than went in.
pub data Totals is Json {
  taken: Int,
  added: Int,
  made: Int,
  lost: Int,
  shipped: Int,
  discrepancy: Int,
}

// How far a version's discrepancy may be from 0, in grams, and still be put down to the scales.
pub const max_tolerance = 10_000
pub type Tolerance = Int where 0 <= it <= max_tolerance

spec fn Work.shipped(self) -> Int {
  if @step is :shipping { @takes.entry_list().sum(line => line.value) } else { 0 }
}

spec fn Work.went_in(self) -> Int {
  @takes.entry_list().sum(line => line.value) + @additions.sum(addition => addition.grams)
}

spec fn Work.came_out(self) -> Int {
  @makes.entry_list().sum(line => line.value) + @losses.sum(loss => loss.grams) + @shipped()
}

pub spec fn Work.is_balanced(self) -> Bool { @went_in() == @came_out() }

pub spec fn Work.is_beyond(self, tolerance: Tolerance) -> Bool {
  @went_in() > @came_out() + tolerance or @came_out() > @went_in() + tolerance
}

pub spec fn Work.gains_over(self, tolerance: Tolerance) -> Bool {
  @came_out() > @went_in() + tolerance
}

pub fn Work.totals(self) -> Totals {
  claim result.taken == @takes.values().sum() and result.made == @makes.values().sum()
  claim result.added == @additions.sum(addition => addition.grams)
  claim result.lost == @losses.sum(loss => loss.grams)
  claim result.shipped == if @step is :shipping { result.taken } else { 0 }
  claim result.taken + result.added
    == result.made + result.lost + result.shipped + result.discrepancy
  claim if @step is :shipping and @makes_sense() { result.discrepancy == 0 }
  claim result.discrepancy == @went_in() - @came_out()
  claim (result.discrepancy == 0) == @is_balanced()
  claim (result.discrepancy < 0) == @gains_over(0)

  taken = weigh(@takes)
  added = @additions.sum(addition => Int(addition.grams))
  made = weigh(@makes)
  lost = @losses.sum(loss => Int(loss.grams))
  shipped = if @step is :shipping { taken } else { 0 }
  Totals { taken, added, made, lost, shipped, discrepancy: taken + added - made - lost - shipped }
}

pub fn weigh(weights: Weights) -> Int { weights.values().sum(grams => Int(grams)) }

// The ways in which an entry can make no sense, whatever else is on the sheet. Weights that don't
// add up aren't among them, since those are kept and shown.
pub type Flaw =
  | delivery_takes_batches
  | delivery_of_nothing
  | no_source
  | takes_own_batch
  | withdrawal_has_weights
  | no_customer
  | customer_without_shipping
  | shipping_only_takes

pub spec fn Work.makes_sense(self) -> Bool {
  names_customer = @customer is not none
  takes_no_product = every batch: BatchId { not (@takes.has(batch) and @makes.has(batch)) }
  takes_no_product and names_customer == (@step is :shipping) and match @step {
    :delivery => @takes.is_empty() and not @additions.is_empty()
    :salting | :rinsing | :seasoning | :packing => not @takes.is_empty()
    :withdrawal =>
      @takes.is_empty() and @additions.is_empty() and @makes.is_empty() and @losses.is_empty()
    :shipping =>
      not @takes.is_empty() and @additions.is_empty() and @makes.is_empty() and @losses.is_empty()
  }
}

pub fn Work.flaw(self) -> Flaw? {
  claim (result is none) == @makes_sense()

  if @customer is not none and @step is not :shipping { return :customer_without_shipping }
  match @step {
    :delivery => {
      if not @takes.is_empty() { return :delivery_takes_batches }
      if @additions.is_empty() { return :delivery_of_nothing }
    }
    :salting | :rinsing | :seasoning | :packing => if @takes.is_empty() { return :no_source }
    :withdrawal => if self != (Work { step: :withdrawal }) { return :withdrawal_has_weights }
    :shipping => {
      if @customer is none { return :no_customer }
      if @takes.is_empty() { return :no_source }
      if not (@additions.is_empty() and @makes.is_empty() and @losses.is_empty()) {
        return :shipping_only_takes
      }
    }
  }

  if @takes.any((batch, _) => @makes.has(batch)) { :takes_own_batch } else { none }
}
