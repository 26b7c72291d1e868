// `stet prove` starts here as well as at main.stet. These proofs call exports that package.stet
// lets none of the server's code call, so main.stet can't import them.
import ./secrecy
