# Car transporter loading guide

A TCP server that plans where new cars ride on a two-deck transporter, and prompts the driver through loading and delivery.
