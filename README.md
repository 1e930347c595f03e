# Warranty Revenue Curves

An HTTP service that stores service contracts and earns them along failure-emergence curves.
