# Updates Between Brownouts
A UDP server that tells solar-powered stations when to receive, save progress or sleep during a
download.
