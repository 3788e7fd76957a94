# seatstress

Reruns a proportional election's seat allocation under thousands of small counting errors, to show auditors where a recount could matter.
