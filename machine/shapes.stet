// What a script draws.
import ./numbers { Number }

pub type Edge = left | top | right | bottom

// A box, in which y grows downward. `label` is a position in its script's labels.
pub data Shape { label: u32, left: Number, top: Number, right: Number, bottom: Number }

pub fn Shape.at(self, edge: Edge) -> Number {
  match edge {
    :left => @left
    :top => @top
    :right => @right
    :bottom => @bottom
  }
}

pub fn Shape.width(self) -> Int { Int(@right) - @left }
pub fn Shape.height(self) -> Int { Int(@bottom) - @top }

pub fn Shape.is_inside_out(self) -> Bool { @right < @left or @bottom < @top }

// Whether two drawings of one script have the same labels in the same order, and so as many shapes.
pub spec fn have_same_labels(a: [Shape], b: [Shape]) -> Bool {
  a.size == b.size and every i, shape in a { shape.label == b[i].label }
}

// Says what the shape at one place in the drawing order becomes.
pub data Shift { shape: u32, to: Shape }
