// A student's session: what each command does to the dig, and what she's told about it.
import ./dig { Dig }
import ./history { SiteNumber }
import ./order { DepositId }
import ./square { Direction }
import ./words { describe }

pub type Tone = plain | good | warning

pub data Message { text: Text, tone: Tone = :plain }

pub type App {
  pub readonly number: SiteNumber,
  pub readonly dig: Dig,
  pub readonly message: Message,
}

const welcome = "A tavern lies under this garden. Try a hole with Space, or strip the soil with x."

// A number that's short enough to pass on to a classmate.
pub fn random_site() -> SiteNumber { SiteNumber(1 + Random.below(99_999)) }

pub fn App.new(number: SiteNumber) -> App { App.of(number, Dig.new(history.invent(number))) }

pub fn App.of(number: SiteNumber, take dig: Dig) -> App {
  App { number, dig, message: Message { text: welcome } }
}

pub fn App.letter(self, deposit: DepositId) -> Char {
  @dig.letter(deposit) else panic("she has seen it")
}

// As in "C (clay floor)".
pub fn App.name(self, deposit: DepositId) -> Text {
  "{@letter(deposit)} ({@dig.material(deposit).title})"
}

pub fn App.walk(edit self, direction: Direction) { @dig.walk(direction) }

pub fn App.scrape(edit self) {
  (before, known) = (@dig.top(@dig.position), @dig.seen.size)
  stroke = @dig.scrape()
  after = @dig.top(@dig.position)
  match stroke {
    :at_bottom => @say_natural()
    :struck(find) =>
      @say("Your trowel clicks on {describe(find)}. Bag it with b before you go on.", :good)
    :removed(spoiled) => {
      @say(
        if after == before {
          "You scrape off some of {@name(before)}, and there's more of it below."
        } else {
          "You scrape through {@name(before)}, and {@name(after)} comes up beneath it."
        }
      )

      if @dig.seen.size > known { @add("That's new.", :good) }
      if spoiled is some(find) { @add("Onto the spoil heap goes {describe(find)}.", :warning) }
    }
  }
}

// Stripping is too quick to see what lay on what, so it only reports what's new.
pub fn App.strip(edit self) {
  if @dig.level(@dig.position) == 0 { return @say_natural() }

  (deposit, known) = (@dig.top(@dig.position), @dig.seen.size)
  stripped = @dig.strip()
  @say("You take {stripped.spits.with_noun("bucket", "buckets")} of {@name(deposit)} away.")
  uncovered = @dig.seen[known..].map(new => "{@letter(new)}")
  if not uncovered.is_empty() { @add("New: {words.listed(uncovered)}.", :good) }
  if stripped.struck > 0 {
    @add(
      "You stop at {stripped.struck.with_noun("find", "finds")}: f goes there, and b bags it.",
      :good,
    )
  }

  if stripped.spoiled > 0 {
    @add("You throw out {stripped.spoiled.with_noun("unbagged find", "unbagged finds")}!", :warning)
  }
}

pub fn App.go_to_find(edit self) {
  square = @dig.nearest_find() else return @say("No find is waiting to be bagged.")
  @dig.walk_to(square)
  @say("You kneel by the find. Bag it with b.")
}

pub fn App.bag(edit self) {
  found = @dig.bag_find() else return @say("There's nothing here to bag.")
  @say("Bagged from {@name(found.deposit)}: {describe(found.find)}.", :good)
  match found.find {
    :coin(_, minted) => @add("So {@letter(found.deposit)} formed in {minted} or later.", :good)
    :die(_, true) => @add("It always rolls a six.", :good)
    :die(_, false) => {}
  }
}

fn App.say_natural(edit self) {
  @say("This is the natural gravel. There's nothing of the tavern below it.")
}

fn App.say(edit self, text: Str, tone: Tone = :plain) { @message = Message { text, tone } }

fn App.add(edit self, text: Str, tone: Tone) { @say("{@message.text} {text}", tone) }
