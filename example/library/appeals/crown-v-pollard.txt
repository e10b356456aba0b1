THE CROWN v POLLARD, in the Court of Appeal

Section 1 of the Geese Act provides: "A person who keeps a goose shall not suffer it to stray upon a highway between sunset and sunrise, unless it is led by a competent adult and carries a lamp that shows a white light to the front." Mr Pollard says that his bird is a swan.

Whether a bird is a goose is a question of fact, to be answered as an ordinary person would answer it on meeting the bird in a narrow lane. Neither its pedigree nor its own opinion is conclusive.

The appeal is dismissed.
