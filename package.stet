stet 55 sha384:26ddffcae810c9e652173bd82c143449b901fbec22662ef3d37be99e9c436ea6b13803723d2f2c6d0cbd96cded67af8a

// All that this program may access. If its code needs more, stet check says what to add.
limits src/main.stet
  // Listing each table, and not their folder, lets it be a link to somewhere else.
  // Standard output is only opened to be synced.
  may read $1/fragments.csv, $1/links.csv, $1/contacts.csv, /dev/stdout
  may edit $--state
  may run $--helper *
