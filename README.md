# joint-bill

Divides a judgment and defense costs among several liable companies, to the cent.
