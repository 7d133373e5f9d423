# Pipes and Wires

A TCP server on which a plumber and an electrician duel for the holes in one wall.
