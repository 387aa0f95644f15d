// What Space and x do. The spec functions that the claims use are at the end.
part of app

// Space, x, and the y that answers the question that x may ask.
pub type Stroke = scrape | strip | strip_anyway

// This is the only way to dig, so it's the one place where the trowel stops at a find.
pub fn App.stroke(edit self, stroke: Stroke) {
  require @review is none

  claim @has_kept_finds_safe(old self)
  claim if old @under_trowel is not none {
    identical(self, App { ..old self, message: @message })
  } else if stroke is :strip and goes_against_diagram(old @dig) {
    identical(self, App { ..old self, prompt: :strip })
  } else if stroke is :scrape {
    @has_stopped_at_new_find(old self) and identical(@before_strips, old @before_strips)
  } else {
    @has_stopped_at_new_find(old self) and @prompt is none and @has_stripped_since(old self)
  }

  if @under_trowel is some(find) {
    return @say("Your trowel is on {describe(find)}. Bag it with b.", :good)
  }

  match stroke {
    :scrape => @scrape()
    :strip if @asks_before_strip() => {
      @prompt = :strip
      return
    }
    :strip | :strip_anyway => @strip()
  }

  // A find that was already showing here has just been thrown out, so any that shows now is new.
  @under_trowel = @dig.showing_find(@dig.position)
}

pub fn App.lift_trowel(edit self) { @under_trowel = none }

fn App.scrape(edit self) {
  require @review is none

  @stretch = none
  (before, known) = (@dig.top(@dig.position), @dig.seen.deposits.size)
  scraped = @dig.scrape()
  after = @dig.top(@dig.position)
  match scraped {
    :at_bottom => @say_natural()
    :struck(find) =>
      @say("Your trowel clicks on {describe(find)}. Bag it with b before you go on.", :good)
    :removed(spoiled) => {
      @say(
        if after == before {
          "You scrape off some of {@name(before)}, and there's more of it below."
        } else {
          "You scrape through {@name(before)}, and {@name(after)} comes up beneath it."
        }
      )

      if @dig.seen.deposits.size > known { @add("That's new.", :good) }
      if spoiled is some(find) { @add("Onto the spoil heap goes {describe(find)}.", :warning) }
    }
  }
}

// She's asked first if stripping would go against her own diagram.
fn App.asks_before_strip(self) -> Bool {
  not @dig.is_on_gravel() and not @dig.showing_over(@dig.top(@dig.position)).is_empty()
}

// Stripping is too quick to see what lay on what, so it only reports what's new.
fn App.strip(edit self) {
  require @review is none

  @prompt = none
  if @dig.is_on_gravel() { return @say_natural() }

  @stretch = none
  (deposit, known) = (@dig.top(@dig.position), @dig.seen.deposits.size)
  @before_strips.push(Frozen.of(@dig))
  stripped = @dig.strip()
  @say("You take {stripped.spits.with_noun("bucket", "buckets")} of {@name(deposit)} away.")
  uncovered = @dig.seen.deposits[known..].map(new => "{@letter(new)}")
  if not uncovered.is_empty() { @add("New: {words.listed(uncovered)}.", :good) }
  if stripped.struck > 0 {
    @add(
      "You stop at {stripped.struck.with_noun("find", "finds")}: f goes there, and b bags it.",
      :good,
    )
  }

  if stripped.spoiled > 0 {
    @add("You throw out {stripped.spoiled.with_noun("unbagged find", "unbagged finds")}!", :warning)
  }
}

fn App.say_natural(edit self) {
  @say("This is the natural gravel. There's nothing of the tavern below it.")
}

// Whether no stroke can touch this square before she presses some other key. Her trowel is stopped,
// or she's on the gravel, or the square shows a later deposit than any that's left where she
// stands.
spec fn App.is_out_of_reach(self, square: Square) -> Bool {
  @under_trowel is not none
    or @dig.level(@dig.position) == 0
    or @dig.top(square) > @dig.top(@dig.position)
}

// Whether each find that's been uncovered since `before` is out of reach, and each square that was
// out of reach is untouched and still so. Then no run of strokes loses a find that it uncovered.
spec fn App.has_kept_finds_safe(self, before: App) -> Bool {
  every square: Square {
    (if @dig.has_uncovered_find(before.dig, square) { @is_out_of_reach(square) })
      and if before.is_out_of_reach(square) {
        @is_out_of_reach(square) and @dig.level(square) == before.dig.level(square)
      }
  }
}

// Whether her trowel is stopped just if a find has been uncovered underfoot since `before`.
spec fn App.has_stopped_at_new_find(self, before: App) -> Bool {
  @under_trowel
    == if @dig.has_uncovered_find(before.dig, @dig.position) {
      @dig.showing_find(@dig.position)
    } else {
      none
    }
}

// Whether her records put a deposit that still shows over the one underfoot, unless that's the
// gravel.
spec fn goes_against_diagram(dig: Dig) -> Bool {
  dig.level(dig.position) > 0 and any square: Square {
    order.leads_down(dig.diagram.records, dig.top(square), dig.top(dig.position))
  }
}

// Whether the dig that she had `before` has been kept for judging, unless she was on the gravel.
spec fn App.has_stripped_since(self, before: App) -> Bool {
  if before.dig.level(before.dig.position) == 0 {
    identical(@before_strips, before.before_strips) and identical(@dig, before.dig)
  } else {
    @before_strips.size == before.before_strips.size + 1
      and identical(@before_strips[before.before_strips.size].value, before.dig)
  }
}
