// The yard from above.
import page
import extra/gestures
import extra/zoomable/buttons
import ../rules/item { site }
import ../rules/picking { high_items, low_items }
import ../state/camera
import ../state/document
import ../state/pointer
import ../state/tools
import ./handles { Refused, Selection, Sketch }
import ./liquid { Floors, Overflow, Puddle, SpillLabels }
import ./pieces { Block, Piece, Shadow, WallHeight }

pub view Plan() {
  task follow_size {
    await page.watch_rect("#plan", found => if found is some(it) {
      camera.resize(it.width, it.height)
    })
  }

  <div class="plan">
    <svg
      id="plan"
      viewBox="0 0 {camera.size.0} {camera.size.1}"
      class.drawing={tools.tool is not none}
      role="group"
      aria-label="Yard plan"
      on.pointerdown={pointer.press(event)}
      on.pointermove={pointer.move(event)}
      on.pointerup={pointer.lift(event)}
      on.pointercancel={pointer.cancel(event)}
      on.pointerleave={pointer.leave()}
      on.wheel={
        event.prevent_default()
        camera.follow(gestures.wheel(event))
      }
    >
      <Paints/>
      <g transform="translate({camera.placement.x} {camera.placement.y}) scale({camera.placement.scale})">
        <Block class="ground" area={site} fill="url(#grid)"/>
        <Layers/>
      </g>
    </svg>
    <ScaleBar/>
    <buttons.Buttons
      can_zoom_in={true}
      can_zoom_out={true}
      on.zoom={if value == 0.0 { camera.fit() } else { camera.zoom(value.sqrt()) }}
    />
  </div>
}

// They're drawn from the ground up.
view Layers() {
  live yard = document.yard
  live low = low_items(@yard)
  live high = high_items(@yard)

  <Puddle/>
  <Floors/>
  for item in @low { <Shadow item={item}/> }
  for item in @low { <Piece item={item}/> }
  <Overflow/>
  for item in @high { <Shadow item={item}/> }
  for item in @high { <Piece item={item}/> }
  for wall in @yard.all(:wall) { <WallHeight wall={wall}/> }
  <SpillLabels/>
  <Selection/>
  <Sketch/>
  if pointer.refusal is some(refusal) { <Refused refusal={refusal}/> }
}

// A square of the grid, and the scale bar, are this many meters long.
live grid_meters = if camera.pixel < 8.0 { 1 } else if camera.pixel < 40.0 { 5 } else { 25 }

view Paints() {
  side = @grid_meters * 100

  <defs>
    <pattern id="grid" width={side} height={side} patternUnits="userSpaceOnUse">
      <path class="grid-line" d="M {side} 0 H 0 V {side}" stroke-width={camera.pixel * 2.0}/>
    </pattern>
    <pattern id="ripples" width="150" height="110" patternUnits="userSpaceOnUse">
      <path class="ripple" d="M10 25q12-9 24 0t24 0M85 80q12-9 24 0t24 0"/>
    </pattern>
    <radialGradient id="copper" cx="0.35" cy="0.3" r="0.85">
      <stop offset="0" stop-color="#f6cfa9"/>
      <stop offset="0.6" stop-color="#dc9a66"/>
      <stop offset="1" stop-color="#b46a3c"/>
    </radialGradient>
  </defs>
}

view ScaleBar() {
  <p class="scale-bar" style.width="{F64(@grid_meters * 200) / camera.pixel}px">
    "{@grid_meters * 2} m"
  </p>
}
