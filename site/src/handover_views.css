/* A regular's many games mustn't push the names or the warning out of sight. */
form ul { max-height: 30dvh; margin: 0; overflow-y: auto }
form p { margin: 0 }
