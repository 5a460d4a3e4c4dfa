// Defines, for the claims, how a schema and an audience apply to each value of a document. None of
// this runs, and it's written apart from the code that it judges.
import json { Tree }
import ../audience { Audience }
import ../breadth { Breadth }
import ../schema { Field, Schema, has_label_inside }
import ../treatment { Treatment }

// Where a value stands: what describes it, who reads it, and how what's around it is treated
// and searched for.
pub spec data Place { schema: Schema, audience: Audience, outer: Treatment, outer_breadth: Breadth }

// A value that doesn't fit is undescribed. One that fits may still have undescribed parts.
pub spec fn Place.fits(self, value: Tree) -> Bool {
  match (@schema.shape, value) {
    (_, :null) | (:bool, :bool(_)) | (:number, :number(_)) | (:text, :text(_)) => true
    (:list(_), :list(_)) | (:record(_) | :map(_, _), :object(_)) => true
    (:tuple(schemas), :list(items)) => items.size == schemas.size
    (:variant(cases), :text(name)) => cases.has(name)
    (:variant(cases), :object(object)) => object.names.size == 1 and cases.has(object.names[0])
    (:tagged(_, _), :object(_)) => @fields(value) is not none
    else => false
  }
}

// The fields of a record, or of the case that a tag names. Other objects' names are data.
pub spec fn Place.fields(self, value: Tree) -> Map<Text, Field>? {
  match @schema.shape {
    :record(fields) => fields
    :tagged(tag, cases) => if value.member_named(tag) is some(:text(name)) {
      cases.get(name)
    } else {
      none
    }
    else => none
  }
}

pub spec fn Place.holds_variant(self, value: Tree) -> Bool {
  @schema.shape is :variant(_) | :tagged(_, _) and value is not :null
}

// The strictest of the value's labels and those around it. A bare case has that case's labels too.
pub spec fn Place.treatment(self, value: Tree) -> Treatment {
  own = @audience.treatment_of(@schema.labels, @outer)
  if @schema.shape is :variant(cases) and value is :text(name) and cases.get(name) is some(case) {
    @audience.treatment_of(case.labels, own)
  } else {
    own
  }
}

// The widest search that those same labels are listed for. It's passed down to all that's in the
// value, described or not. If the value doesn't fit, every label inside its schema counts too.
pub spec fn Place.breadth(self, value: Tree) -> Breadth {
  own = @audience.breadth_of(@schema.labels, @outer_breadth)
  if not @fits(value) {
    if any label in @audience.by_pieces { has_label_inside(@schema.shape, label) } {
      return :pieces
    }

    if own is :exact and any label in @audience.loosely { has_label_inside(@schema.shape, label) } {
      return :loose
    }
  }

  if @schema.shape is :variant(cases) and value is :text(name) and cases.get(name) is some(case) {
    @audience.breadth_of(case.labels, own)
  } else {
    own
  }
}

// What the value passes down to all that's in it. A mask shows nothing of a variant.
pub spec fn Place.inner(self, value: Tree) -> Treatment {
  if @holds_variant(value) and @treatment(value) is :mask(_) | :front_mask(_) {
    :drop
  } else {
    @treatment(value)
  }
}

pub spec fn Place.leaves_out(self, value: Tree) -> Bool {
  not @fits(value) or @treatment(value) is :drop
}

// The place of an item of a list or a tuple that fits.
pub spec fn Place.item(self, list: Tree, at: Int) -> Place {
  schema: Schema = match @schema.shape {
    :list(items) => items
    :tuple(schemas) => schemas.get(at) else @schema
    else => @schema
  }

  Place { schema, audience: @audience, outer: @inner(list), outer_breadth: @breadth(list) }
}

// The place of an object's member, or none if the schema doesn't describe that name.
pub spec fn Place.member(self, object: Tree, name: Str) -> Place? {
  schema: Schema = match @schema.shape {
    :map(_, values) => values
    :variant(cases) => try cases.get(name)
    else => (try (try @fields(object)).get(name)).schema
  }

  // A value is dropped along with its key.
  outer: Treatment = if @for_keys(object) is :drop { :drop } else { @inner(object) }
  Place { schema, audience: @audience, outer, outer_breadth: @breadth(object) }
}

// The treatment of a map's keys, or of the name of a case that has a value.
pub spec fn Place.for_keys(self, object: Tree) -> Treatment {
  if @schema.shape is :map(key_labels, _) {
    @audience.treatment_of(key_labels, @inner(object))
  } else {
    @inner(object)
  }
}

// The same for one member, since a map's key is dropped if its value is left out.
pub spec fn Place.for_key(self, object: Tree, name: Str, value: Tree) -> Treatment {
  if @schema.shape is :map(_, _)
      and @member(object, name) is some(place)
      and place.leaves_out(value) {
    :drop
  } else {
    @for_keys(object)
  }
}

// The search for a map's keys, or for the name of a case that has a value.
pub spec fn Place.key_breadth(self, object: Tree) -> Breadth {
  if @schema.shape is :map(key_labels, _) {
    @audience.breadth_of(key_labels, @breadth(object))
  } else {
    @breadth(object)
  }
}
