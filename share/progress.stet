// How far an exam has got, and how far each student has got in it.

// The topics and the numbers can only be changed while students are `preparing`.
pub type Stage = preparing | examining | marks_released

pub type Progress = waiting | called | drawn | chosen | marked

// Until then a student can leave, or be removed.
pub fn Progress.has_drawn(self) -> Bool { self is not :waiting | :called }
