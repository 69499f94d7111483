# parity-rebuild

Simulated backup nodes rebuild lost fragments from row and column parity.
