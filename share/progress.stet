// How far an exam has got, and how far each student has got in it.

// The topics and the numbers can only be changed while students are `preparing`.
pub type Stage = preparing | examining | marks_released

pub type Progress = waiting | called | drawn | chosen | marked | absent
