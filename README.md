# hexglobe

Builds a round game world from hexagons and twelve pentagons.
