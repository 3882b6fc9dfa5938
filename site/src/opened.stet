// The cave that's open, which is one of the eight or one of the player's own. The two kinds are
// stored differently, so its plan, its wins and its edits are all kept through here.
import ./dive { Dive }
import ./kept_caves { Entry }
import ./kept_levels
import ./layout { Layout, Name }
import ./levels { Level, levels }
import ./own_cave { OwnCave }
import ./rig { Rig }

pub type Opened = level(Int) | own(Entry)

pub var cave = where_to_begin()

pub live level_number: Int? = if @cave is :level(number) { number } else { none }
pub live level: Level? = @level_number.map(number => levels[number])
pub live entry: Entry? = if @cave is :own(mine) { mine } else { none }

pub live name: Text = match @cave {
  :level(number) => levels[number].name
  :own(mine) => mine.own.name
}

pub live par: Int? = match @cave {
  :level(number) => levels[number].par
  :own(mine) => mine.own.par()
}

// The fewest ties with which the player has got out of their own cave.
pub live best: Int? = @entry?.own.best?.laying.tie_points.size

pub live can_be_edited = @cave is :own(mine) and mine.own.sent is none
pub live is_unfit = @cave is :own(mine) and mine.own.fault is not none

pub fn set(take next: Opened) { @cave = next }

// What an edit or a copy starts from.
pub fn layout() -> Layout {
  match @cave {
    :level(number) => Layout.from(levels[number].sketch, levels[number].starting_ties)
    :own(mine) => mine.own.layout
  }
}

pub fn kept_plan() -> Rig {
  match @cave {
    :level(number) => kept_levels.open_plan(levels[number])
    :own(mine) => kept_caves.open_plan(mine)
  }
}

pub fn keep_plan(plan: Rig) {
  match @cave {
    :level(number) => kept_levels.keep_plan(levels[number], plan)
    :own(mine) => kept_caves.keep_plan(mine, plan)
  }
}

pub fn keep_win(dive: Dive) {
  match @cave {
    :level(number) => kept_levels.keep_win(levels[number], dive)
    :own(mine) => @cave = :own(kept_caves.keep_win(mine, dive))
  }
}

pub fn keep_name(cave_name: Name) {
  if edit @cave is :own(mine) {
    mine.own.rename(cave_name)
    kept_caves.keep_name(mine)
  }
}

// Puts another version of the player's cave in its place.
pub fn keep_edit(take own: OwnCave, plan: Rig) {
  @cave = :own(kept_caves.keep_edit(Entry { id: @entry?.id else return, own }, plan))
}

fn where_to_begin() -> Opened {
  if kept_caves.bookmark() is some(mark) and kept_caves.open(mark.id) is some(mine) {
    return :own(mine)
  }

  :level(kept_levels.first_not_done())
}
