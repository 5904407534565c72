# Community Pixel Canvas

A TCP server for one huge shared picture. [PROTOCOL.md](PROTOCOL.md) describes its binary protocol.
