THE FERRIES ACT 1924

1. The master of a ferry shall carry any bird that presents itself at the landing, upon tender of the proper fare, and shall set it down on the farther bank without unreasonable delay.
