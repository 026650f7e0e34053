// The drawing of a street: landmarks above, meters below, and bars in between that share their
// scale.
import ../../share/restriction { Kind, Restriction, Rule }
import ../../share/street { Landmark }
import ../../share/stretches { Stretch }
import ./words

fn percent(part: Int, whole: Int) -> F64 { F64(part * 10_000 / whole) / 100.0 }

pub view Curb(length: Int, landmarks: [Landmark], children: view()) {
  <div class="curb">
    if not landmarks.is_empty() { <Landmarks length={length} landmarks={landmarks}/> }
    children()
    <div class="axis" aria-hidden="true">
      for meter in ticks(length) {
        <span style.left="{percent(meter, length)}%">
          if meter == length { "{meter} m" } else { "{meter}" }
        </span>
      }
    </div>
  </div>
}

// Up to six round numbers, and the street's end. One that would crowd the end is left out.
fn ticks(length: Int) -> List<Int> {
  step = [1, 2, 5, 10, 20, 50, 100, 200, 500].first_where(it => it * 6 >= length) else 1_000
  List.filled_by(length / step + 1, i => i * step).filter(it => it * 100 <= length * 84) + [length]
}

// Labels take turns in two rows, and lean toward the middle of the street.
view Landmarks(length: Int, landmarks: [Landmark]) {
  live in_order = landmarks.sorted_by(it => it.meter)

  <div class="landmarks">
    for i, mark in @in_order key i {
      leans_left = mark.meter * 2 > length
      room = room_for_label(@in_order, i, length)
      <span
        class.upper={i % 2 == 1}
        class.leans-left={leans_left}
        style.left="{percent(if leans_left { mark.meter - room } else { mark.meter }, length)}%"
        style.width="{percent(room, length)}%"
        data-tip={words.landmark(mark)}
      >
        {mark.name}
      </span>
    }
  </div>
}

// The meters up to the next label in its row, or half of them if that one leans this way.
fn room_for_label(in_order: [Landmark], at: Int, length: Int) -> Int {
  meter = in_order[at].meter
  leans_left = meter * 2 > length
  neighbor = in_order.get(if leans_left { at - 2 } else { at + 2 }) else return length / 2
  gap = (neighbor.meter - meter).abs()
  if (neighbor.meter * 2 > length) == leans_left { gap } else { gap / 2 }
}

// A box that covers some meters or minutes of a bar that has `whole` of them. The style sheet
// widens one that's too narrow to see, and uses `--layer` to put it over wider ones.
pub view Piece(start: Int, end: Int, whole: Int, children: view(), ...div) {
  <div
    class="piece"
    style.left="{percent(start, whole)}%"
    style.width="{percent(end - start, whole)}%"
    style.--layer="{whole - (end - start)}"
    ...
  >
    children()
  </div>
}

// Each stretch is striped with the colors of its rules, with the highest priority on top.
pub view StretchBar(length: Int, stretches: [Stretch], selected: Int? = none, on.select: Int) {
  <div class="bar stretches">
    for i, stretch in stretches key i {
      label: Text = "{words.span(stretch.span)}: {summary(stretch.rules)}"
      <Piece
        start={stretch.span.start}
        end={stretch.span.end}
        whole={length}
        role="img"
        aria-label={label}
        data-tip={label}
        class.selected={selected == i}
      >
        for kind in kinds(stretch.rules) key kind { <i class="kind-{kind.name}"></i> }
        // This is for a pointer. With a keyboard, the tabs under the drawing choose a stretch.
        if selected is not none {
          <span role="presentation" on.click={on.select(i)}><b>{words.letter(i)}</b></span>
        }
      </Piece>
    }
  </div>
}

fn kinds(rules: [Rule]) -> List<Kind> {
  var found = List<Kind>()
  for rule in rules.sorted_by(it => -it.priority) {
    if not found.has(rule.kind) { found.push(rule.kind) }
  }

  found
}

fn summary(rules: [Rule]) -> Text {
  if rules.is_empty() {
    "No restrictions"
  } else {
    kinds(rules).map(it => Text(it.label)).join(", ")
  }
}

pub view Legend(restrictions: [Restriction]) {
  <ul class="legend">
    for kind in Kind.all.filter(kind => restrictions.any(it => it.rule.kind == kind)) key kind {
      <li><i class="kind-{kind.name}"></i>{kind.label}</li>
    }
    <li><i></i>"No restrictions"</li>
  </ul>
}
