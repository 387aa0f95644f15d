// A student's session: what each command does to the dig, and what she's told about it.
part strokes

import ./dig { Dig }
import ./edge { Reading, Stretch }
import ./history { SiteNumber }
import ./order { DepositId, Link }
import ./review { Review }
import ./site { Find }
import ./square { Direction, Square }
import ./words { describe }

pub type Tone = plain | good | warning

pub data Message { text: Text, tone: Tone = :plain }

pub type Purpose = record | erase

// A question that's waiting for its next key.
pub type Prompt = pick(Purpose, upper: DepositId?) | strip | finish | new_site | quit

// Where she is in the review.
pub data Bookmark {
  tab: Size = 0,
  loss: Size = 0,
  entry: Size = 0,
  section_row: Size = square.height / 2,
}

pub type Page = trench | notebook | help

pub type App {
  pub readonly number: SiteNumber,
  pub readonly dig: Dig,
  // Her dig as it stood just before each strip. Nothing is judged until the review.
  pub readonly before_strips: List<Frozen<Dig>> = [],
  pub readonly message: Message,
  pub page: Page = :trench,
  pub prompt: Prompt? = none,
  // The length of edge that she has just followed. It's dropped when she moves or digs.
  pub readonly stretch: Stretch? = none,
  // The find that her last stroke uncovered where she stands. A held key repeats before she can see
  // it, so Space and x dig nothing until some other key lifts the trowel.
  pub readonly under_trowel: Find? = none,
  // Once there's a review the dig is over, since she has seen the answers.
  pub readonly review: Review? = none,
  pub bookmark: Bookmark = Bookmark {},
}
  // The review that she's shown is that of her dig as it stands.
  claim if @review is some(shown) { shown == Review.of(@dig, @before_strips) }

  // No command loses a find that wasn't already uncovered.
  claim every method { @dig.has_lost_only_uncovered_finds(old @dig) }

  // No command changes the ground that an earlier strip is judged by, and only stripping is judged.
  claim every method {
    @before_strips.size >= (old @before_strips).size
      and identical(@before_strips[..(old @before_strips).size], old @before_strips)
  }
  claim every method except [stroke, strip] { identical(@before_strips, old @before_strips) }

const welcome = "A tavern lies under this garden. Press ? to learn the job, or x to strip the soil."

// A number that's short enough to pass on to a classmate.
pub fn random_site() -> SiteNumber { SiteNumber(1 + Random.below(99_999)) }

pub fn App.new(number: SiteNumber) -> App { App.of(number, Dig.new(history.invent(number))) }

pub fn App.of(number: SiteNumber, take dig: Dig) -> App {
  App { number, dig, message: Message { text: welcome } }
}

pub fn App.letter(self, deposit: DepositId) -> Char { @dig.seen.letter(deposit) }

pub fn App.name(self, deposit: DepositId) -> Text {
  words.name(@letter(deposit), @dig.material(deposit))
}

pub fn App.walk(edit self, direction: Direction) {
  require @review is none

  @stretch = none
  @dig.walk(direction)
}

pub fn App.go_to_find(edit self) {
  require @review is none

  square = @dig.nearest_find() else return @say("No find is waiting to be bagged.")
  @stretch = none
  @dig.walk_to(square)
  @say("You kneel by the find. Bag it with b.")
}

pub fn App.bag(edit self) {
  require @review is none

  found = @dig.bag_find() else return @say("There's nothing here to bag.")
  @say("Bagged from {@name(found.deposit)}: {describe(found.find)}.", :good)
  match found.find {
    :coin(_, minted) => @add("So {@letter(found.deposit)} formed in {minted} or later.", :good)
    :die(_, true) => @add("It always rolls a six.", :good)
    :die(_, false) => {}
  }
}

pub fn App.follow_edge(edit self) {
  require @review is none

  stretch = edge.follow(@dig, @stretch?.end()) else return @say(
    "{@name(@dig.top(@dig.position))} fills the trench, so it has no edge to follow."
  )

  @dig.walk_to(stretch.end().square)
  @say("Along this edge, {@describe_edge(stretch.reading)}.")
  @stretch = stretch
}

fn App.describe_edge(self, reading: Reading) -> Text {
  (here, across) = (@name(reading.here), @name(reading.across))
  match reading.lie {
    :laps_over if @dig.material(reading.here).kind is :pit =>
      "{here} fills a hole that was cut into {across}"
    :laps_over => "{here} thins out and peels away from {across}"
    :runs_under if @dig.material(reading.across).kind is :pit => "{here} is cut into by {across}"
    :runs_under => "{here} dips and runs on beneath {across}"
    :unclear => "{here} meets {across}, but you can't tell from here which is later"
  }
}

// Takes the next letter of a record that she's making or erasing.
pub fn App.pick(edit self, purpose: Purpose, upper: DepositId?, letter: Char) {
  require @review is none

  @prompt = none
  deposit = @dig.seen.deposit(letter)
    else return @say("No deposit has that letter, so your records are as they were.", :warning)

  match (upper, purpose) {
    (none, _) => @prompt = :pick(purpose, deposit)
    (some(first), :record) => @record(Link { upper: first, lower: deposit })
    (some(first), :erase) => @erase(Link { upper: first, lower: deposit })
  }
}

// Whether a record is true isn't said until the review.
fn App.record(edit self, link: Link) {
  require @review is none

  (upper, lower) = (@letter(link.upper), @letter(link.lower))
  was_implied = @dig.diagram.order().is_later(link.upper, link.lower)
  @dig.diagram.record(link) catch circle {
    if upper == lower {
      return @say("Refused: {upper} can't lie over itself.", :warning)
    }

    chain = circle.chain.map(deposit => "{@letter(deposit)}").join(" over ")
    return @say(
      "Refused: {upper} over {lower} would make a circle, as you have {chain}. To erase a record, press u.",
      :warning,
    )
  }

  @say("Recorded: {@name(link.upper)} lies over {@name(link.lower)}.", :good)
  if was_implied { @add("Your diagram already had that order.", :good) }
}

fn App.erase(edit self, link: Link) {
  require @review is none

  stated = "{@letter(link.upper)} lies over {@letter(link.lower)}"
  if @dig.diagram.erase(link) {
    @say("Erased the record that {stated}.")
  } else {
    @say("You have no record that {stated}.", :warning)
  }
}

pub fn App.finish(edit self) {
  @prompt = none
  @review = Review.of(@dig, @before_strips)
}

fn App.say(edit self, text: Str, tone: Tone = :plain) { @message = Message { text, tone } }

fn App.add(edit self, text: Str, tone: Tone) { @say("{@message.text} {text}", tone) }
