# Reprints That Keep Their Pages

An HTTP service that fits textbook corrections into a new printing, so that page forty means the same
thing in old and new copies.
