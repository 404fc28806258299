# Members are always posted to, and nobody collects an empty order.
checkout member ship->courier
checkout entry collect
