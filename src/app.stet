// A student's session: what each command does to the dig, and what she's told about it.
import ./dig { Dig }
import ./edge { Reading, Stretch }
import ./history { SiteNumber }
import ./order { DepositId, Link }
import ./review { Review }
import ./site { Find }
import ./square { Direction, Square }
import ./words { describe }

pub type Tone = plain | good | warning

pub data Message { text: Text, tone: Tone = :plain }

pub type Purpose = record | erase

// A question that's waiting for its next key.
pub type Prompt = pick(Purpose, upper: DepositId?) | strip | finish | new_site | quit

// Where she is in the review.
pub data Bookmark {
  tab: Size = 0,
  loss: Size = 0,
  entry: Size = 0,
  section_row: Size = square.height / 2,
}

pub type Page = trench | notebook | help

pub type App {
  pub readonly number: SiteNumber,
  pub readonly dig: Dig,
  // Her dig as it stood just before each strip. Nothing is judged until the review.
  pub readonly before_strips: List<Frozen<Dig>> = [],
  pub readonly message: Message,
  pub page: Page = :trench,
  pub prompt: Prompt? = none,
  // The length of edge that she has just followed. It's dropped when she moves or digs.
  pub readonly stretch: Stretch? = none,
  // The find that her last stroke uncovered where she stands. A held key repeats before she can see
  // it, so Space and x dig nothing until some other key lifts the trowel.
  pub readonly under_trowel: Find? = none,
  // Once there's a review the dig is over, since she has seen the answers.
  pub readonly review: Review? = none,
  pub bookmark: Bookmark = Bookmark {},
}
  // The review that she's shown is that of her dig as it stands.
  claim if @review is some(shown) { shown == Review.of(@dig, @before_strips) }

  // No command loses a find that wasn't already in view.
  claim every method { @dig.has_lost_no_unseen_find(old @dig) }

  // No command changes the ground that an earlier strip is judged by, and only stripping is judged.
  claim every method {
    @before_strips.size >= (old @before_strips).size
      and identical(@before_strips[..(old @before_strips).size], old @before_strips)
  }
  claim every method except [strip, ask_or_strip] { identical(@before_strips, old @before_strips) }

const welcome = "A tavern lies under this garden. Press ? to learn the job, or x to strip the soil."

// A number that's short enough to pass on to a classmate.
pub fn random_site() -> SiteNumber { SiteNumber(1 + Random.below(99_999)) }

pub fn App.new(number: SiteNumber) -> App { App.of(number, Dig.new(history.invent(number))) }

pub fn App.of(number: SiteNumber, take dig: Dig) -> App {
  App { number, dig, message: Message { text: welcome } }
}

pub fn App.letter(self, deposit: DepositId) -> Char { @dig.seen.letter(deposit) }

// As in "C (clay floor)".
pub fn App.name(self, deposit: DepositId) -> Text {
  "{@letter(deposit)} ({@dig.material(deposit).title})"
}

pub fn App.walk(edit self, direction: Direction) {
  require @review is none

  @stretch = none
  @dig.walk(direction)
}

// Whether no stroke can touch this square before she presses some other key. Her trowel is stopped,
// or she's on the gravel, or the square shows a later deposit than any that's left where she
// stands.
spec fn App.is_out_of_reach(self, square: Square) -> Bool {
  @under_trowel is not none
    or @dig.level(@dig.position) == 0
    or @dig.top(square) > @dig.top(@dig.position)
}

// Whether each find that's been uncovered since `before` is out of reach, and each square that was
// out of reach is untouched and still so. Then no run of strokes loses a find that it uncovered.
spec fn App.has_kept_finds_safe(self, before: App) -> Bool {
  every square: Square {
    (if @dig.has_uncovered_find(before.dig, square) { @is_out_of_reach(square) })
      and if before.is_out_of_reach(square) {
        @is_out_of_reach(square) and @dig.level(square) == before.dig.level(square)
      }
  }
}

// Whether her trowel is stopped just if a find has been uncovered underfoot since `before`.
spec fn App.has_stopped_at_new_find(self, before: App) -> Bool {
  @under_trowel
    == if @dig.has_uncovered_find(before.dig, @dig.position) {
      @dig.showing_find(@dig.position)
    } else {
      none
    }
}

pub fn App.lift_trowel(edit self) { @under_trowel = none }

pub fn App.scrape(edit self) {
  require @review is none

  claim @has_kept_finds_safe(old self)
  claim if old @under_trowel is not none {
    identical(self, App { ..old self, message: @message })
  } else {
    @has_stopped_at_new_find(old self)
  }

  if @under_trowel is some(find) { return @say_trowel_is_on(find) }

  @stretch = none
  (before, known) = (@dig.top(@dig.position), @dig.seen.deposits.size)
  stroke = @dig.scrape()
  @under_trowel = @dig.showing_find(@dig.position)
  after = @dig.top(@dig.position)
  match stroke {
    :at_bottom => @say_natural()
    :struck(find) =>
      @say("Your trowel clicks on {describe(find)}. Bag it with b before you go on.", :good)
    :removed(spoiled) => {
      @say(
        if after == before {
          "You scrape off some of {@name(before)}, and there's more of it below."
        } else {
          "You scrape through {@name(before)}, and {@name(after)} comes up beneath it."
        }
      )

      if @dig.seen.deposits.size > known { @add("That's new.", :good) }
      if spoiled is some(find) { @add("Onto the spoil heap goes {describe(find)}.", :warning) }
    }
  }
}

// Whether her records put a deposit that still shows over the one underfoot, unless that's the
// gravel.
spec fn goes_against_diagram(dig: Dig) -> Bool {
  dig.level(dig.position) > 0 and any square: Square {
    order.leads_down(dig.diagram.records, dig.top(square), dig.top(dig.position))
  }
}

// Whether the dig that she had `before` has been kept for judging, unless she was on the gravel.
spec fn App.has_stripped_since(self, before: App) -> Bool {
  if before.dig.level(before.dig.position) == 0 {
    identical(@before_strips, before.before_strips) and identical(@dig, before.dig)
  } else {
    @before_strips.size == before.before_strips.size + 1
      and identical(@before_strips[before.before_strips.size].value, before.dig)
  }
}

// Asks first if stripping would go against her own diagram.
pub fn App.ask_or_strip(edit self) {
  require @review is none

  claim @has_kept_finds_safe(old self)
  claim if old @under_trowel is not none {
    identical(self, App { ..old self, message: @message })
  } else if goes_against_diagram(old @dig) {
    identical(self, App { ..old self, prompt: :strip })
  } else {
    @prompt is none and @has_stripped_since(old self)
  }

  if @under_trowel is some(find) { return @say_trowel_is_on(find) }

  is_diggable = @dig.level(@dig.position) > 0
  if is_diggable and not @dig.showing_over(@dig.top(@dig.position)).is_empty() {
    @prompt = :strip
  } else {
    @strip()
  }
}

// Stripping is too quick to see what lay on what, so it only reports what's new.
pub fn App.strip(edit self) {
  require @review is none

  claim @has_stripped_since(old self)
  claim if old @under_trowel is none {
    @has_stopped_at_new_find(old self) and @has_kept_finds_safe(old self)
  }

  @prompt = none
  if @dig.level(@dig.position) == 0 { return @say_natural() }

  @stretch = none
  (deposit, known) = (@dig.top(@dig.position), @dig.seen.deposits.size)
  @before_strips.push(Frozen.of(@dig))
  stripped = @dig.strip()
  @under_trowel = @dig.showing_find(@dig.position)
  @say("You take {stripped.spits.with_noun("bucket", "buckets")} of {@name(deposit)} away.")
  uncovered = @dig.seen.deposits[known..].map(new => "{@letter(new)}")
  if not uncovered.is_empty() { @add("New: {words.listed(uncovered)}.", :good) }
  if stripped.struck > 0 {
    @add(
      "You stop at {stripped.struck.with_noun("find", "finds")}: f goes there, and b bags it.",
      :good,
    )
  }

  if stripped.spoiled > 0 {
    @add("You throw out {stripped.spoiled.with_noun("unbagged find", "unbagged finds")}!", :warning)
  }
}

pub fn App.go_to_find(edit self) {
  require @review is none

  square = @dig.nearest_find() else return @say("No find is waiting to be bagged.")
  @stretch = none
  @dig.walk_to(square)
  @say("You kneel by the find. Bag it with b.")
}

pub fn App.bag(edit self) {
  require @review is none

  found = @dig.bag_find() else return @say("There's nothing here to bag.")
  @say("Bagged from {@name(found.deposit)}: {describe(found.find)}.", :good)
  match found.find {
    :coin(_, minted) => @add("So {@letter(found.deposit)} formed in {minted} or later.", :good)
    :die(_, true) => @add("It always rolls a six.", :good)
    :die(_, false) => {}
  }
}

pub fn App.follow_edge(edit self) {
  require @review is none

  stretch = edge.follow(@dig, @stretch?.end()) else return @say(
    "{@name(@dig.top(@dig.position))} fills the trench, so it has no edge to follow."
  )

  @dig.walk_to(stretch.end().square)
  @say("Along this edge, {@describe_edge(stretch.reading)}.")
  @stretch = stretch
}

fn App.describe_edge(self, reading: Reading) -> Text {
  (here, across) = (@name(reading.here), @name(reading.across))
  match reading.lie {
    :laps_over if @dig.material(reading.here).kind is :pit =>
      "{here} fills a hole that was cut into {across}"
    :laps_over => "{here} thins out and peels away from {across}"
    :runs_under if @dig.material(reading.across).kind is :pit => "{here} is cut into by {across}"
    :runs_under => "{here} dips and runs on beneath {across}"
    :unclear => "{here} meets {across}, but you can't tell from here which is later"
  }
}

// Takes the next letter of a record that she's making or erasing.
pub fn App.pick(edit self, purpose: Purpose, upper: DepositId?, letter: Char) {
  require @review is none

  @prompt = none
  deposit = @dig.seen.deposit(letter)
    else return @say("No deposit has that letter, so your records are as they were.", :warning)

  match (upper, purpose) {
    (none, _) => @prompt = :pick(purpose, deposit)
    (some(first), :record) => @record(Link { upper: first, lower: deposit })
    (some(first), :erase) => @erase(Link { upper: first, lower: deposit })
  }
}

// Whether a record is true isn't said until the review.
fn App.record(edit self, link: Link) {
  require @review is none

  (upper, lower) = (@letter(link.upper), @letter(link.lower))
  was_implied = @dig.diagram.order().is_later(link.upper, link.lower)
  @dig.diagram.record(link) catch circle {
    if upper == lower {
      return @say("Refused: {upper} can't lie over itself.", :warning)
    }

    chain = circle.chain.map(deposit => "{@letter(deposit)}").join(" over ")
    return @say(
      "Refused: {upper} over {lower} would make a circle, as you have {chain}. To erase a record, press u.",
      :warning,
    )
  }

  @say("Recorded: {@name(link.upper)} lies over {@name(link.lower)}.", :good)
  if was_implied { @add("Your diagram already had that order.", :good) }
}

fn App.erase(edit self, link: Link) {
  require @review is none

  stated = "{@letter(link.upper)} lies over {@letter(link.lower)}"
  if @dig.diagram.erase(link) {
    @say("Erased the record that {stated}.")
  } else {
    @say("You have no record that {stated}.", :warning)
  }
}

pub fn App.finish(edit self) {
  @prompt = none
  @review = Review.of(@dig, @before_strips)
}

fn App.say_trowel_is_on(edit self, find: Find) {
  @say("Your trowel is on {describe(find)}. Bag it with b.", :good)
}

fn App.say_natural(edit self) {
  @say("This is the natural gravel. There's nothing of the tavern below it.")
}

fn App.say(edit self, text: Str, tone: Tone = :plain) { @message = Message { text, tone } }

fn App.add(edit self, text: Str, tone: Tone) { @say("{@message.text} {text}", tone) }
