# Follow the Bill's Language

An HTTP service where members follow a passage of proposed law, and hear when its wording changes, vanishes or turns up in a different bill.
