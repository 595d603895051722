// The figure that's being touched, and everything that it lights.
import ./book
import ./rules/explain { explain }
import ./rules/trace { Figure }

// A figure is touched while the pointer or the focus is on it. A press pins it, so that it stays
// lit while the surveyor scrolls to its readings.
var touched: Figure? = none
var pinned: Figure? = none

// An edit can take a figure away while it's touched or pinned.
pub live subject =
  [@touched, @pinned].filter_map(it => it).first_where(it => explain(book.worked, it) is not none)

pub live lit = if @subject is some(subject) {
  trace.behind(book.worked, subject)
} else {
  Set<Figure>()
}

pub live is_pinned = @subject is not none and @subject == @pinned

pub fn touch(figure: Figure) { @touched = figure }

pub fn leave(figure: Figure) {
  if @touched == figure { @touched = none }
}

pub fn press(figure: Figure) {
  @pinned = if @pinned == figure { none } else { figure }
}

pub fn clear() { (@touched, @pinned) = (none, none) }

// A figure's value, or a dash if it has none.
pub view Touchable(figure: Figure) {
  live explanation = explain(book.worked, figure)

  if @explanation is some(explanation) {
    <button
      class="plain figure"
      class.lit={@lit.has(figure)}
      aria-label="{explanation.title}: {explanation.value}"
      aria-pressed={@pinned == figure}
      aria-describedby="sum"
      on.pointerenter={touch(figure)}
      on.pointerleave={leave(figure)}
      on.focus={touch(figure)}
      on.blur={leave(figure)}
      on.click={press(figure)}
    >
      {explanation.value}
    </button>
  } else {
    <span class="figure absent" role="img" aria-label="No value">"—"</span>
  }
}

// A part of the profile that stands for a figure. The keyboard reaches the same one in a table.
pub view TouchableShape(figure: Figure, children: view(), ...g) {
  <g
    class.lit={@lit.has(figure)}
    role="presentation"
    style.cursor="pointer"
    on.pointerenter={touch(figure)}
    on.pointerleave={leave(figure)}
    on.click={press(figure)}
    ...
  >
    children()
  </g>
}
