OAKES v BIRCH, in the Rural Tribunal

We are bound by Pollard, which we set out.

Section 1 of the Geese Act provides: "A person who keeps a goose shall not suffer it to stray upon a highway between sunset and sunrise, unless it is led by a competent adult and carries a lamp that shows a white light to the front." Mr Pollard says that his bird is a swan.

Whether a bird is a goose is a question of fact, to be answered as an ordinary person would answer it on meeting the bird in a narrow lane. Neither its pedigree nor its own opinion is conclusive.

This bird was a goose, and had no lamp.
