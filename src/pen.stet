// The pen that a plant's symbols steer, and the marks that it makes.
import ./canvas { Point }
import ./symbols { Symbol, stalk_length }

// `step` is the next stem, so it holds both the pen's heading and its length.
pub data Pen { at: Point, step: Point }

pub fn Pen.ahead(self) -> Point { Point { x: @at.x + @step.x, y: @at.y + @step.y } }

// A pen as a key, which its floats can't be.
pub type PenBits = [u64; 4]

pub fn Pen.bits(self) -> PenBits { [@at.x.bits(), @at.y.bits(), @step.x.bits(), @step.y.bits()] }

pub fn Pen.reaches(self, length: F64) -> Bool {
  @step.x * @step.x + @step.y * @step.y >= length * length
}

pub fn Pen.shortened(self, factor: F64) -> Pen {
  Pen { at: @at, step: Point { x: @step.x * factor, y: @step.y * factor } }
}

pub fn Pen.turned(self, cos: F64, sin: F64) -> Pen {
  Pen {
    at: @at,
    step: Point { x: @step.x * cos - @step.y * sin, y: @step.x * sin + @step.y * cos },
  }
}

// A species' turn to the left.
pub type Turn { cos: F64, sin: F64 }

pub fn Turn.new(degrees: F64) -> Turn {
  angle = degrees.to_radians()
  Turn { cos: angle.cos(), sin: angle.sin() }
}

pub type Mark = stem | bud | blossom

// What a plant is traced onto.
pub trait Surface { mark(edit self, mark: Mark, from: Pen) }

pub inline fn Pen.follow<S: Surface>(edit self, symbol: Symbol, turn: Turn, edit surface: S) {
  match symbol {
    :stem => {
      surface.mark(:stem, self)
      @at = @ahead()
    }
    :left => self = @turned(turn.cos, turn.sin)
    :right => self = @turned(turn.cos, -turn.sin)
    :shorten(tenths) => self = @shortened(F64(tenths) / 10.0)
    :bud => surface.mark(:bud, self)
    :blossom => surface.mark(:blossom, @shortened(stalk_length))
  }
}
