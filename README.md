# Plenty of Sugar
A conversation game for the terminal. Somebody has said that sugar is running out, and you, the grocer's assistant, have until Friday's delivery to find out who.

    stet build && tmp/main
