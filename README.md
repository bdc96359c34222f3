# Fermentation step controller
A server that takes each batch of beer through its temperature schedule.
