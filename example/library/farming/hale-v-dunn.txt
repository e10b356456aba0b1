HALE v DUNN, in the Rural Tribunal

Section 2 reads: "The keeper of a goose is liable for any damage that it does while straying, whether or not the keeper knew of its disposition, and it is no defence that the goose was provoked."

Mrs Dunn's flock let itself out with a bent nail. A keeper who has shut the gate, counted the flock and gone to bed has done what the law can fairly ask. The Act makes the keeper an insurer against geese, and not against locksmiths.

The claim fails.
