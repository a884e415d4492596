// Chooses the kind of bid, ordinary or standing, in the bid form's draft.
import editing
import editing { Draft }
import ../../share/orders { Kind }
import ../../share/standing { Plan }
import ../../share/terms { block_size }

// The number that's been typed moves to the field that's now shown, and a daily limit is kept.
pub fn switch(edit kind: Draft<Kind>) {
  typed = copy kind
  was_standing = typed.standing.is_on()
  size = if was_standing { typed.standing.left.text() } else { typed.ordinary.text() }
  choose(edit kind, is_standing: not was_standing, size: size)
  editing.enter(edit kind.standing.daily_limit, typed.standing.daily_limit.text())
}

// A blank form has no kind, and typing under Messages doesn't choose one by itself.
pub fn is_only_implied(kind: Draft<Kind>) -> Bool {
  kind.text().is_empty() and not kind.ordinary.text().is_empty()
}

pub fn choose_implied(edit kind: Draft<Kind>) {
  choose(edit kind, is_standing: false, size: copy kind.ordinary.text())
}

// `size` is as it was typed, so it may be blank or wrong. A draft only chooses a case by being set
// to a whole value, so this sets one block, and enters `size` over that before anything is drawn.
fn choose(edit kind: Draft<Kind>, is_standing: Bool, size: Str) {
  if is_standing {
    kind.set(:standing(Plan { left: block_size, daily_limit: none }))
    editing.enter(edit kind.standing.left, size)
  } else {
    kind.set(:ordinary(block_size))
    editing.enter(edit kind.ordinary, size)
  }
}
