expect rank_weights(3) == [1.5, 1.0, 0.5]
expect rank_weights(1) == [1.0]
