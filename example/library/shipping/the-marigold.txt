THE MARIGOLD, in the Admiralty Court

The Ferries Act is plain: "The master of a ferry shall carry any bird that presents itself at the landing, upon tender of the proper fare, and shall set it down on the farther bank without unreasonable delay."

The owners rely on Hale v Dunn: "A keeper who has shut the gate, counted the flock and gone to bed has done what the law can fairly ask. The Act makes the keeper an insurer against geese, and not against locksmiths." They also cite Pollard: "Whether a bird is a goose is a question of fact, to be answered as an ordinary person would answer it on meeting the bird in a narrow lane. Neither its pedigree nor its own opinion is conclusive."

A ferry has no gate. Judgment for the goose.
