# Spacecraft parameter change sets

An HTTP service that divides a batch of parameter changes into small uploads, in an order that keeps
a spacecraft's settings valid if contact ends after any one of them.
