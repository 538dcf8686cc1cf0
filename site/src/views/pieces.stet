// The tanks, plinths, pumps and walls, as they're drawn on the plan.
import ../rules/item { Item }
import ../rules/moving { runs_east }
import ../rules/rect { Rect }
import ../state/camera
import ../state/editor
import ../state/scenario
import ../words { liters, meters }

pub view Block(area: Rect, ...rect) {
  <rect x={area.x} y={area.y} width={area.width} height={area.depth} .../>
}

pub view Outline(item: Item, ...rect) {
  <Block
    area={item.rect}
    rx={if item.kind == :tank { F64(item.rect.width) / 2.0 } else { 0.0 }}
    ...
  />
}

// Its children are drawn in screen pixels, around a point of the yard.
pub view Pinned(at: (F64, F64), children: view(), turn: Int = 0, ...g) {
  <g transform="translate({at.0} {at.1}) scale({camera.pixel}) rotate({turn})" ...>children()</g>
}

// A taller thing casts a longer shadow, which is all that a plan can show of its height.
pub view Shadow(item: Item) {
  reach = (F64(item.height).sqrt() * 1.3).round()

  <Outline class="shadow" item={item} transform="translate({reach * 0.7} {reach})"/>
}

pub view Piece(item: Item) {
  is_crossed_out = item.kind == :tank and item.is_out_of_service

  <g
    class="piece"
    data-kind={item.kind.name}
    class.failed={scenario.trial?.tank.id == item.id}
    class.out-of-service={is_crossed_out}
    class.selected={editor.selected?.id == item.id}
    role="button"
    tabindex="0"
    aria-label={item.name}
    aria-description={if is_crossed_out { "Out of service" } else { none }}
    on.keydown.enter={editor.choose(item)}
    on.keydown.space.prevent={editor.choose(item)}
  >
    if item.kind == :wall { <Outline class="reach" item={item}/> }
    <Outline class="body" item={item}/>
    match item.kind {
      :tank => <TankTop tank={item}/>
      :pump => <Caption item={item}/>
      :plinth | :wall => {}
    }
  </g>
}

view TankTop(tank: Item) {
  (x, y) = tank.rect.center()

  <circle class="lid" cx={x} cy={y} r={F64(tank.rect.width) * 0.41}/>
  if tank.is_out_of_service {
    <path
      class="cross"
      d="M -1 0 H 1 M 0 -1 V 1"
      transform="translate({x} {y}) rotate(45) scale({F64(tank.rect.width) / 2.0})"
    />
  }
  if scenario.trial?.tank.id == tank.id and scenario.spill is some(spill) {
    radius = F64(tank.rect.width) * 0.455
    <circle
      class="gauge"
      r={radius}
      stroke-width={radius * 0.16}
      pathLength="100"
      stroke-dasharray="{spill.in_tank * tank.percent_full / max(tank.contents(), 1)} 100"
      transform="translate({x} {y}) rotate(-90)"
    />
    <Caption item={tank} detail="{liters(spill.in_tank)} left"/>
  } else {
    <Caption item={tank} detail={liters(tank.contents())}/>
  }
}

// A name is left out if the piece is too small on the screen to hold it.
view Caption(item: Item, detail: Str = "") {
  pixels = F64(item.rect.width) / camera.pixel

  if pixels < 5.6 * F64(item.name.char_count()) + 6.0 { return }

  has_detail = not detail.is_empty() and pixels > 64.0

  <Pinned class="caption" at={item.rect.center()}>
    <text class="name" y={if has_detail { -7 } else { 0 }}>
      {item.name}
    </text>
    if has_detail { <text y="8">{detail}</text> }
  </Pinned>
}

// It's near the wall's start, since any overflow is marked in the middle.
pub view WallHeight(wall: Item) {
  Rect { x, y, width, depth } = wall.rect

  if F64(max(width, depth)) / camera.pixel < 90.0 { return }

  (middle_x, middle_y) = wall.rect.center()
  inset = 42.0 * camera.pixel
  at = if runs_east(wall) { (F64(x) + inset, middle_y) } else { (middle_x, F64(y) + inset) }

  <Pinned class="wall-height" at={at} turn={if runs_east(wall) { 0 } else { -90 }}>
    <rect x="-24" y="-8" width="48" height="16" rx="8"/>
    <text>{meters(wall.height)}</text>
  </Pinned>
}
