// What the planner knows of a band: where its dots come from, and how long they take to draw.

// Names the dots of a form's band. Bands that have the same strip look the same.
pub type Strip = Size

pub type Source =
  | blank        // Nothing is drawn, so it needs no buffer.
  | form(Strip)  // It has only a form's marks, so any notice may use it.
  | own          // It has marks of this page's, or a filled-in text, and is printed just once.

pub type Cost = Int where it >= 0
pub data Work { source: Source, cost: Cost }
