// What the Twins tab says about a search and a likeness.
import ../rules/roster { Roster }
import ../rules/twins { Twin }
import ./wording

pub const searching = "Searching…"

pub fn findings(roster: Roster) -> Text {
  count = roster.count else return searching
  reach = wording.paces(roster.reach * roster.patch.on.side())
  beyond = roster.rows_beyond_reach()
  strays = beyond.map(index => " Twin {index + 1} is now more than {reach} away.").join("")
  if count == 0 {
    return "No twin was found within {reach}. Copies that overlap your patch don’t count. There are twins farther off, and a smaller patch has nearer ones.{strays}"
  }

  next = if count > roster.listed_count() - beyond.size {
    " Here are some of the nearest and the most alike."
  } else {
    ""
  }

  "{count.with_noun("twin", "twins")} within {reach}.{next}{strays}"
}

fn paces_alike(twin: Twin) -> F64 { twin.likeness.radius * twin.patch.on.side() }

pub fn extent(twin: Twin) -> Text {
  radius = wording.paces(paces_alike(twin))
  if twin.likeness.to_first_difference is none { "at least {radius}" } else { radius }
}

// A likeness is measured from the center, which may not be in the patch, and so may not match.
pub fn differs_at_middle(twin: Twin) -> Bool { paces_alike(twin) < wording.least_paces }

pub fn verdict(twin: Twin) -> Text {
  if differs_at_middle(twin) {
    return "Your patch matches stone for stone, but the pavement at its middle is laid differently."
  }

  stones = wording.stones(twin.patch.on, twin.likeness.stone_count)
  ending = if twin.likeness.to_first_difference is none {
    "The comparison stops there."
  } else {
    "Then the likeness fails."
  }

  "The two places match for {extent(twin)} in every direction, which takes in {stones}. {ending}"
}
