/* On a phone, a person's buttons go together on a line of their own. */
li > div { flex-basis: 20rem }
