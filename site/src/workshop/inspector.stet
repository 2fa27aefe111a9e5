// The fields for the piece that's being worked on.
import icons { Icon }
import ../building
import ../making/changes { Control }
import ../making/piece { GateIndex, Kind, Piece, furthest, most_cubes }
import ../making/plan { Plan, fixed_pieces }
import ../rules/sizes { Layers, most_layers }

pub view Inspector(plan: Plan) {
  index = building.chosen

  <section aria-label="The chosen piece">
    <div class="which">
      <select aria-label="Piece" value={index} on.change={building.choose(value)}>
        for at in 0..plan.pieces.size { <option value={at}>{plan.label(at)}</option> }
      </select>
      <button disabled={index < fixed_pieces} on.click={building.remove_chosen()}>
        <Icon name={icons.trash_2}/>"Remove"
      </button>
    </div>
    <Fields key={index} plan={plan} piece={plan.pieces[index]}/>
  </section>
}

view Fields(plan: Plan, piece: Piece) {
  fn set_kind(kind: Kind, by: Control) { building.change_chosen(Piece { ..piece, kind }, by: by) }

  <div class="fields">
    <NumberField
      label="From the left"
      amount={piece.x}
      least={-furthest}
      on.enter={building.change_chosen(Piece { ..piece, x: value }, by: :from_left)}
    />
    <NumberField
      label="From the floor"
      amount={piece.y}
      least={-furthest}
      on.enter={building.change_chosen(Piece { ..piece, y: value }, by: :from_floor)}
    />
    match piece.kind {
      :toy(stuff, width, height) => {
        <NumberField
          label="Width"
          amount={width}
          on.enter={set_kind(:toy(stuff, value, height), by: :width)}
        />
        <NumberField
          label="Height"
          amount={height}
          on.enter={set_kind(:toy(stuff, width, value), by: :height)}
        />
      }
      :cubes(count) => <NumberField
        label="Cubes high"
        amount={count}
        most={most_cubes}
        on.enter={set_kind(:cubes(value), by: :cubes_high)}
      />
      :cottage(wants) => <SizeField
        label="Wants"
        size={wants}
        on.pick={set_kind(:cottage(value), by: :wants)}
      />
      :arch(fits) => <SizeField
        label="Fits"
        size={fits}
        on.pick={set_kind(:arch(value), by: :fits)}
      />
      :plate(needs, gate) => <SizeField
        label="Needs"
        size={needs}
        on.pick={set_kind(:plate(value, gate), by: :needs)}
      />
      :doll | :gate | :bell(_) => {}
    }
    if piece.is_switch() { <GateField plan={plan} piece={piece}/> }
  </div>
}

// Each key is kept at once. While the text isn't a number that will do, the piece is as it was
// before the typing began.
view NumberField(label: Str, amount: Int, least: Int = 1, most: Int = furthest, on.enter: Int) {
  var earlier = amount
  var typed: Text? = none

  fn number_in(text: Str) -> Int? {
    number = try text.trim().to_int()
    if least <= number <= most { number } else { none }
  }

  fn enter(text: Str) {
    if @typed is none { @earlier = amount }
    @typed = text
    on.enter(number_in(text) else @earlier)
  }

  fn finish() {
    @typed = none
    building.end_change()
  }

  is_wrong = @typed is some(text) and number_in(text) is none

  <label>
    {label}
    <input
      inputmode="numeric"
      autocomplete="off"
      aria-label={label}
      aria-invalid={is_wrong}
      value={@typed else "{amount}"}
      on.input={enter(value)}
      on.keydown.up.prevent={enter("{min(amount + 1, most)}")}
      on.keydown.down.prevent={enter("{max(amount - 1, least)}")}
      on.keydown.enter={finish()}
      on.blur={finish()}
    />
    if is_wrong and @typed != "" { <small>"A whole number, from {least} to {most}"</small> }
  </label>
}

view SizeField(label: Str, size: Layers, on.pick: Layers) {
  <label>
    {label}
    <select
      aria-label={label}
      value={size}
      on.change={on.pick(value)}
      on.blur={building.end_change()}
    >
      for choice in 1..=most_layers { <option value={choice}>{choice}</option> }
    </select>
  </label>
}

view GateField(plan: Plan, piece: Piece) {
  gate: GateIndex? = if plan.is_wired(piece) { piece.gate() } else { none }

  <label>
    "Works"
    <select
      aria-label="Works"
      value={gate}
      on.change={building.change_chosen(piece.wired_to(value), by: :works)}
      on.blur={building.end_change()}
    >
      if gate is none { <option value="">"No gate"</option> }
      for at in 0..plan.pieces.size {
        number = plan.gate_at(at) else continue
        <option value={number}>{plan.label(at)}</option>
      }
    </select>
  </label>
}
