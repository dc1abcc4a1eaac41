# hubtimes
A Stet package that shrinks a table of travel times, and answers questions from the shrunken file.
