fn mean_of(points: [Points?]) -> Points? { mean(points.map(it => Mark { number: 1, points: it })) }

expect mean_of([7, 8.5]) == some(7.75) and mean_of([0]) == some(0)
expect mean_of([10, 10, 9]) == some(9.67) and mean_of([7.25, 7]) == some(7.13)
expect mean_of([7, none]) is none and mean_of([]) is none
