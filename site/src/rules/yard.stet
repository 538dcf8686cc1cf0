// A yard that could really be built.
import json { Json }
import ./figures { Figures }
import ./item { Flaw, Item, Kind }
import ./rect { Rect }

pub type Refusal = flawed(Item, Flaw) | clash(Item, Item)

// Every edit and every saved yard goes through `Yard.of`, so no two things are ever in one place.
pub type Yard { pub readonly items: List<Item>, pub readonly figures: Figures = Figures {} }
  claim every item in @items { item.flaw() is none }
  claim every later in 0..@items.size {
    every earlier in 0..later { can_coexist(@items[earlier], @items[later]) }
  }

pub data SavedYard { items: List<Item>, figures: Figures = Figures {} }
SavedYard is Json

pub Yard is StandIn {
  fn stand_in(self) -> SavedYard { SavedYard { items: @items, figures: @figures } }

  fn from_stand_in(take saved: SavedYard) -> Yard? {
    Yard.of(saved.items).with_figures(saved.figures) catch _ { return none }
  }
}

fn can_coexist(a: Item, b: Item) -> Bool { a.id != b.id and not a.clashes_with(b) }

spec fn can_be_built(items: [Item]) -> Bool {
  (every item in items { item.flaw() is none }) and every later in 0..items.size {
    every earlier in 0..later { can_coexist(items[earlier], items[later]) }
  }
}

pub fn Yard.empty() -> Yard { Yard { items: [] } }

pub fn Yard.of(take items: List<Item>) -> Yard fails Refusal {
  claim succeeds == can_be_built(old items)
  claim if succeeds { result.items == old items }

  for item in items {
    if item.flaw() is some(flaw) { fail Refusal.flawed(item, flaw) }
  }

  for later in 0..items.size {
    for earlier in 0..later {
      if not can_coexist(items[earlier], items[later]) {
        fail Refusal.clash(items[earlier], items[later])
      }
    }
  }

  Yard { items }
}

// An edit goes through this, so that it keeps the yard's figures.
pub fn Yard.with_items(self, take items: List<Item>) -> Yard fails Refusal {
  claim succeeds == can_be_built(old items)
  claim if succeeds { result.items == old items and result.figures == @figures }

  Yard.of(items).with_figures(@figures)
}

pub fn Yard.with_figures(self, figures: Figures) -> Yard {
  claim result.items == @items and result.figures == figures

  Yard { ..self, figures }
}

// Part of the yard. Taking things away can't make the rest clash, so it's never refused.
pub fn Yard.only(self, keep: fn(Item) -> Bool) -> Yard {
  Yard { ..self, items: @items.filter(keep) }
}

pub fn Yard.find(self, id: Int) -> Item? { @items.first_where(item => item.id == id) }

pub fn Yard.all(self, kind: Kind) -> List<Item> { @items.filter(item => item.kind == kind) }

// How far an item's underside is above the ground.
pub fn Yard.base_of(self, item: Item) -> Int {
  claim result == 0 or any plinth in @items { item.stands_on(plinth) }
  claim if item.flaw() is none {
    every plinth in @items {
      if item.stands_on(plinth) { result == plinth.height }
    }
  }

  @items.first_where(other => item.stands_on(other))?.height else 0
}

pub fn Yard.extent(self) -> Rect? { rect.around(@items.map(item => item.rect)) }
