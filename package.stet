stet 55 sha384:26ddffcae810c9e652173bd82c143449b901fbec22662ef3d37be99e9c436ea6b13803723d2f2c6d0cbd96cded67af8a

// All that this program may access.
limits src/main.stet
  may edit $1
  only src/ledger/store may use files

// This script writes a large log itself, and then runs the built program on it.
limits test/large.stet
  may edit book
  may run $PROGRAM *
  only test/large may use files

limits slow/large_shared.stet
  may edit book
  may run $PROGRAM *
  only test/large may use files

// The ledger's rules and its store, which know nothing of drift or of the command line.
folder src/ledger trusted

// The drift fit and the scores, which only compute.
folder src/drift trusted

// The coordinator's command.
folder src/command trusted
