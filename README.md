# pinprune

Publishes successive versions of a data folder, lets readers pin the ones that they use, and prunes the rest.

    pinprune publish STORE SOURCE
