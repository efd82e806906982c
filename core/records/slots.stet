// What a record's type says about each place in its JSON, which the JSON itself doesn't tell.

import decimal
import format { Layout, Member, Scalar, TimeUnit, Variant, Written }
import json { Json, Tree }

// A place in a record's JSON. `written` is its type, and `member` is the field that it is, if any.
pub type Slot { layout: read Layout, pub readonly written: Written, member: read Member? = none }

pub fn of_record<T: Json>() -> Slot {
  Slot { layout: format.layout<T, json.Format>, written: format.layout<T, json.Format>.root }
}

// Returns the place of an item of the list that's here.
pub fn Slot.item(self, index: Int) -> Slot {
  find_item(@layout, @written, index) else Slot { layout: @layout, written: :anything }
}

fn find_item(layout: Layout, list: Written, index: Int) -> Slot? {
  match shape_of(layout, list) {
    :plain(:list(item, _) | :slice(item, _) | :array(item, _, _) | :set(item)) => Slot {
      layout,
      written: item,
    }
    :plain(:tuple(items)) => Slot { layout, written: try items.get(index) }
    :plain(:map(key, value, _, :pairs)) => Slot { layout, written: :tuple([key, value]) }
    // allow(may-not-terminate): a type only holds itself inside a list or a member.
    :variant(variant) if variant.is_untagged =>
      surest(variant.cases.filter_map(case => find_item(layout, try case.values.first(), index)))
    :handwritten => Slot { layout, written: list }
    else => none
  }
}

// Returns the place of a member of the object that's here. `text_of` gives that object's other
// members, since one of them may be a variant's tag.
pub fn Slot.named(self, name: Str, text_of: fn(Str) -> Text?) -> Slot {
  from self

  find_named(@layout, @written, name, text_of) else Slot { layout: @layout, written: :anything }
}

fn find_named(layout: Layout, object: Written, name: Str, text_of: fn(Str) -> Text?) -> Slot? {
  from layout, object

  match shape_of(layout, object) {
    :record(members) => {
      if members.first_where(each => each.role is :value and each.name == name) is some(member) {
        return Slot { layout, written: member.value, member }
      }

      // allow(may-not-terminate): a type only holds itself inside a list or a member.
      surest(members.filter_map(member => {
        if member.role is :flat { find_named(layout, member.value, name, text_of) } else { none }
      }))
    }
    :variant(variant) if variant.is_untagged => surest(
      variant.cases.filter_map(case => find_named(layout, try case.values.first(), name, text_of))
    )
    :variant(variant) if variant.tag is some(tag) => {
      held = try held_by(variant, try text_of(tag))
      find_named(layout, try held.first(), name, text_of)
    }
    :variant(variant) => {
      held = try held_by(variant, name)
      Slot { layout, written: if held is [only] { only } else { :tuple(held) } }
    }
    :plain(:map(_, value, _, :object)) => Slot { layout, written: value }
    :handwritten => Slot { layout, written: object }
    :from_text | :plain(_) => none
  }
}

// A declared member comes before a Map's entry, and both come before a handwritten type, which is
// only guessed to have a place inside it.
fn surest(take slots: List<Slot>) -> Slot? {
  slots.swap_remove(try slots.find_min_by(slot => (slot.member is none, slot.is_handwritten())))
}

fn Slot.is_handwritten(self) -> Bool { shape_of(@layout, @written) is :handwritten }

fn held_by(variant: Variant, case: Str) -> [Written]? {
  from variant

  (try variant.cases.first_where(each => each.name == case)).values
}

// Says whether this is an optional member of a record whose JSON refuses null.
pub fn Slot.is_none_only_if_left_out(self) -> Bool { @member?.presence == :omits_none_refuses_null }

// Says whether the type here can tell 1.50 from 1.5.
pub fn Slot.keeps_digits(self) -> Bool {
  shape_of(@layout, @written) is :from_text | :plain(:by_hand("json.Number"))
}

// Returns what a record holds here when its JSON has nothing, or none if that can't be learned.
pub fn Slot.left_out(self) -> Tree? {
  member = @member else return if @is_handwritten() { none } else { :null }
  if not member.omits_default { return :null }
  shape = shape_of(@layout, @written)
  if member.default is some(default) {
    return Tree.read_json(json_of_default(default, shape)) else panic("JSON reads back")
  }

  // A collection is only left out if it's empty. The layout has no default for a Str or a Literal.
  match shape {
    :plain(:list(_, _) | :slice(_, _) | :set(_) | :map(_, _, _, :pairs)) => :list([])
    :plain(:map(_, _, _, :object)) => json.from_members([])
    :plain(:ascii | :bytes | :byte_borrow) => :text("")
    else => none
  }
}

fn json_of_default(default: Scalar, shape: Shape) -> Text {
  match default {
    :bool(answer) => json.encode(answer)
    :int(number) => json.encode(number)
    :uint(number) => json.encode(number)
    :float(number) => json.encode(number)
    :text(text) => json.encode(text)
    :moment(moment) => json.encode(moment)
    :decimal(micros, _) if shape is :plain(:seconds) => TimeUnit.seconds.count_text(micros)
    :decimal(units, places) => decimal.text(units, places)
    :duration(micros) => TimeUnit.milliseconds.count_text(micros)
  }
}

type Shape =
  | record([Member])
  | variant(read Variant)
  | from_text
  | handwritten
  | plain(read Written)

// Looks through the types that are written as what they hold.
fn shape_of(layout: Layout, written: Written) -> Shape {
  match written {
    // allow(may-not-terminate): a type only holds itself inside a list or a member.
    :optional(inner) | :boxed(inner) | :frozen(inner) | :flat(inner) => shape_of(layout, inner)
    :named(at) => match (layout.types.get(at) else panic("a layout has its own types")).laid {
      :record(record) => :record(record.members)
      :variant(variant) => :variant(variant)
      :by_hand | :stand_in(:by_hand(_), _) => :handwritten
      :wrapper(inner, _, _) | :stand_in(inner, _) => shape_of(layout, inner)
      :text(_) => :from_text
      :store(_) | :cells(_, _, _) => :plain(written)
    }
    else => :plain(written)
  }
}
