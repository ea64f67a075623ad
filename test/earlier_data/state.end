
491805701 23543 43 2 5085
